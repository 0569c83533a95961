// Decides a condition by trying each case.
//
// `simplify` looks at one test at a time, which is exact unless a measure has several. It leaves
// `(clinical and years <= 9) or (not clinical and years <= 7)` open at 5 years, though either
// answer passes. So `reduce` divides such a measure's values into cases, and tries each in turn. It
// does the same for a linked measure, and leaves out the cases that a link rules out.
//
// Values that have an order are divided at cuts (cuts.stet). Those of the `choice_measures` have
// none, and are divided into groups (choices.stet).
part of logic

// A measure has either a grouping or cuts.
data Cases { groupings: List<Grouping>, cuts: List<Cut> }

// Returns what's left to decide. It's settled if every possible world agrees, and otherwise it
// mentions only the measures that could change the answer.
pub fn reduce(
  condition: Condition,
  bounds: [Range],
  links: [Link],
  choice_measures: [Size],
) -> Condition {
  claim agree(result, condition, bounds, links)
  claim if truth_of(condition, bounds) is some(truth) { result == :settled(truth) }
  claim every measure: Int {
    if depends_on(result, measure) { is_open(condition, bounds, measure) }
  }

  claim is_settled_or_has_test(result)

  // Nothing is left open if every possible world agrees.
  claim if is_well_formed(condition) and are_consistent(bounds, links) {
    every truth: Bool {
      if is_always(condition, bounds, links, truth) { result == :settled(truth) }
    }
  }

  proof has_a_world(bounds, links)
  open = simplify(condition, bounds)
  if open is :settled(_) { return open }

  cases = cases_of(open, bounds, links, choice_measures)
  split_by_groups(open, bounds, links, cases.groupings, cases.cuts)
}

// Whether `reduce` tries at most `limit` cases, for these bounds or any narrower ones.
pub fn has_few_cases(
  condition: Condition,
  bounds: [Range],
  links: [Link],
  choice_measures: [Size],
  limit: u32,
) -> Bool {
  Cases { groupings, cuts } = cases_of(condition, bounds, links, choice_measures)
  counts = groupings.map(grouping => grouping.groups.size)
    + cuts.chunks_by(cut => cut.measure).map(own => own.size + 1)

  var cases = 1
  for count in counts {
    cases *= count
    if cases > limit { return false }
  }

  cases <= limit
}

fn cases_of(
  condition: Condition,
  bounds: [Range],
  links: [Link],
  choice_measures: [Size],
) -> Cases {
  claim are_groupings_of(result.groupings, condition, bounds, links, result.cuts)
  claim has_all_cases(result.groupings, result.cuts, condition, bounds, links)
  claim every cut in result.cuts { depends_on(condition, cut.measure) }

  var cuts = cuts_of(condition, bounds, links)
  grouped = choice_measures.filter(measure => {
    cuts.any(cut => cut.measure == measure) and not is_linked(measure, links)
  })

  groupings = grouped.map(measure => grouping_of(condition, measure, bounds, cuts))
  cuts.retain(cut => not grouped.has(cut.measure))
  Cases { groupings, cuts }
}
