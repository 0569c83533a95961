// Decides whether a researcher meets a call's conditions. There's no clock here, so the only date
// that anyone can be judged at is the deadline.
part proofs/eligibility

import time { DayNumber }
import ./breaks { Break }
import ./deductions { Deduction, Rule }
import ./facts { Kind }
import ./logic { Condition, Range }
import ./names { Name }
import ./profiles { Profile }
import ./rejection
import ./times { Link, Tie }

// This keeps the work of assessing one researcher small.
const max_cases = 1_024

// A number that conditions can test. The days since a date are negative if it's after the deadline.
pub type Measure = answer(fact: Name, possible: Range) | days_since_less_breaks(fact: Name)

// The condition's tests refer to the measures by position.
pub data Criteria {
  deadline: DayNumber,
  measures: List<Measure>,
  condition: Condition,
  rule: Rule = Rule {},
}

pub type Question = fact(Name) | breaks | kinds_of_breaks
pub type Verdict = eligible | ineligible | uncertain(List<Question>)

// All that a call makes use of in a profile.
data Known { answers: read Map<Name, Int>, deduction: Deduction }

pub fn Measure.fact(self) -> Name {
  match self {
    :answer(fact, _) | :days_since_less_breaks(fact) => fact
  }
}

// ## What it means to be eligible

// Whether `truth` could be the whole truth about someone who has only told us `profile`.
pub spec fn completes(truth: Profile, profile: Profile, criteria: Criteria) -> Bool {
  truth.breaks is some(taken)
    and deductions.could_be(taken, profile.breaks)
    and every measure in criteria.measures { is_answered_in(truth, profile.answers, measure) }
}

pub spec fn is_answered_in(truth: Profile, answers: Map<Name, Int>, measure: Measure) -> Bool {
  answer = truth.answers.get(measure.fact()) else return false
  if answers.get(measure.fact()) is some(given) { return answer == given }
  match measure {
    :answer(_, possible) => possible.low <= answer <= possible.high
    :days_since_less_breaks(_) => facts.real_days.low <= answer <= facts.no_date
  }
}

pub spec fn true_value(measure: Measure, rule: Rule, deadline: Int, truth: Profile) -> Int {
  answer = truth.answers.get(measure.fact()) else 0
  match measure {
    :answer(_, _) => answer
    :days_since_less_breaks(_) =>
      deadline - answer - deductions.days_deducted(rule, truth.breaks else [], answer, deadline)
  }
}

pub spec fn true_world(criteria: Criteria, truth: Profile) -> [Int] {
  criteria.measures.map(measure => true_value(measure, criteria.rule, criteria.deadline, truth))
}

pub spec fn qualifies(truth: Profile, criteria: Criteria) -> Bool {
  logic.holds(criteria.condition, true_world(criteria, truth))
}

// Whether the measure needs the answer to this question, and the profile doesn't have it.
pub spec fn lacks(profile: Profile, measure: Measure, question: Question) -> Bool {
  match question {
    :fact(name) => name == measure.fact() and not profile.answers.has(name)
    :breaks => measure is :days_since_less_breaks(_) and profile.breaks is none
    :kinds_of_breaks => measure is :days_since_less_breaks(_)
      and profile.breaks is some(taken)
      and not deductions.have_kinds(taken)
  }
}

// Whether the measure's value could depend on the answer to this question.
spec fn awaits(known: Known, measure: Measure, question: Question) -> Bool {
  has_doubt = measure is :days_since_less_breaks(_) and deductions.has_doubt(known.deduction)
  match question {
    :fact(name) => name == measure.fact() and not known.answers.has(name)
    :breaks => has_doubt and not known.deduction.has_list
    :kinds_of_breaks => has_doubt and known.deduction.has_list
  }
}

spec fn is_known(known: Known, measure: Measure) -> Bool {
  not awaits(known, measure, :fact(measure.fact()))
    and not awaits(known, measure, :breaks)
    and not awaits(known, measure, :kinds_of_breaks)
}

// Whether the range has just the values that the measure could have at the deadline.
spec fn is_exact(range: Range, measure: Measure, known: Known) -> Bool {
  answer = known.answers.get(measure.fact())
  match (measure, answer) {
    (:answer(_, possible), none) => range == possible
    (:answer(_, _), some(given)) => range.low == given and range.high == given
    (:days_since_less_breaks(_), _) => times.are_possible_times(range, answer, known.deduction)
  }
}

// ## Deciding

pub fn assess(criteria: Criteria, profile: Profile) -> Verdict {
  // Nobody is excluded if the facts that they haven't given could make them eligible, and nobody is
  // called eligible if those could rule them out.
  claim every truth: Profile {
    if completes(truth, profile, criteria) {
      match result {
        :ineligible => not qualifies(truth, criteria)
        :eligible => qualifies(truth, criteria)
        :uncertain(_) => true
      }
    }
  }

  // Each question is for a missing fact, in a part of the conditions that isn't settled.
  claim if result is :uncertain(questions) {
    every question in questions {
      any at in 0..criteria.measures.size {
        lacks(profile, criteria.measures[at], question)
          and logic.is_open(
            criteria.condition,
            bounds_for(criteria, known_from(criteria, profile)),
            at,
          )
      }
    }
  }

  // There's always something to ask, so whoever keeps answering gets a definite verdict.
  claim if result is :uncertain(questions) { not questions.is_empty() }

  // The reason for a break is no business of a call that deducts every kind.
  claim if result is :uncertain(questions) and criteria.rule.deducts_every_kind() {
    not questions.has(:kinds_of_breaks)
  }

  judge(criteria, known_from(criteria, profile))
}

fn known_from(criteria: Criteria, profile: Profile) -> Known {
  claim every truth: Profile {
    if completes(truth, profile, criteria) { agrees_with(truth, result, criteria) }
  }

  // It allows for no number of days that couldn't really be deducted.
  claim if criteria.tests_breaks() {
    identical(result.deduction, criteria.rule.apply(profile.breaks, criteria.deadline))
  }

  // Adding up the breaks takes longer than the rest of a simple call.
  deduction = if criteria.tests_breaks() {
    criteria.rule.apply(profile.breaks, criteria.deadline)
  } else {
    criteria.rule.apply(none, criteria.deadline)
  }

  Known { answers: profile.answers, deduction }
}

pub fn Criteria.tests_breaks(self) -> Bool {
  @measures.any(measure => measure is :days_since_less_breaks(_))
}

fn judge(criteria: Criteria, known: Known) -> Verdict {
  remaining = logic.reduce(
    criteria.condition,
    bounds_for(criteria, known),
    links_for(criteria, known),
    criteria.choice_measures(),
  )
  match remaining {
    :settled(true) => :eligible
    :settled(false) => :ineligible
    else => :uncertain(questions_about(remaining, criteria, known))
  }
}

fn bounds_for(criteria: Criteria, known: Known) -> List<Range> {
  claim every truth: Profile {
    if agrees_with(truth, known, criteria) {
      logic.is_possible(true_world(criteria, truth), result)
    }
  }

  // No measure has a value that it couldn't really have, which could make a settled test look open.
  claim result.size == criteria.measures.size
    and every at, measure in criteria.measures { is_exact(result[at], measure, known) }

  criteria.measures.map(measure => measure.bounds(known))
}

// The values that the measure could have at the deadline.
fn Measure.bounds(self, known: Known) -> Range {
  spec deadline = known.deduction.deadline

  // Once its facts are given, it has just one.
  claim if is_known(known, self) { result.low == result.high } by {
    deductions.no_doubt_leaves_one_number(known.deduction, known.answers.get(@fact()) else 0)
  }

  // Until then it has no more than its fact allows, or a settled test could look open.
  claim match (self, known.answers.get(@fact())) {
    (:answer(_, possible), none) => result == possible
    (:days_since_less_breaks(_), some(date)) =>
      min(deadline - date, 0) <= result.low and result.high <= deadline - date
    else => true
  }

  // A time less breaks has just the values that some date and breaks would give it.
  claim if self is :days_since_less_breaks(fact) {
    times.are_possible_times(result, known.answers.get(fact), known.deduction)
  }

  answer = known.answers.get(@fact())
  match self {
    :answer(_, possible) => if answer is some(given) { logic.exactly(given) } else { possible }
    :days_since_less_breaks(_) => times.time_bounds(answer, known.deduction)
  }
}

fn Criteria.choice_measures(self) -> List<Size> {
  var positions = List<Size>()
  for at, measure in @measures {
    if measure is :answer(_, possible) and facts.are_choices(possible) { positions.push(at) }
  }

  positions
}

fn links_for(criteria: Criteria, known: Known) -> List<Link> {
  links = all_links(criteria, known)
  if links.is_empty() or criteria.is_exempt_from_links() { [] } else { links }
}

fn all_links(criteria: Criteria, known: Known) -> List<Link> {
  // No link rules out what could be true.
  claim every truth: Profile {
    if agrees_with(truth, known, criteria) {
      times.keeps_links(true_world(criteria, truth), result)
    }
  } by {
    truth_keeps_links(criteria, known, truth, result)
  }

  claim are_links_of(result, criteria, known)

  var links = List<Link>()
  for to, measure in criteria.measures {
    :days_since_less_breaks(fact) = measure else continue
    for from, other in criteria.measures {
      invariant every link: Link {
        if is_link(link, criteria, known)
            and (link.to < to or (link.to == to and link.from < from)) {
          links.has(link)
        }
      }

      if other.tie_to(fact, known) is some(tie) { links.push(Link { from, to, tie }) }
    }
  }

  links
}

// How the measure limits the time since `fact` less breaks, or none if it doesn't for any profile.
fn Measure.tie_to(self, fact: Name, known: Known) -> Tie? {
  match self {
    :answer(own, possible) if own == fact and possible == Kind.date.answers() =>
      // A date that has been given is already in the time's bounds.
      if known.answers.has(fact) { :loose } else { :own_date(known.deduction) }
    :days_since_less_breaks(own) if own != fact => {
      own_date = known.answers.get(own) else return :loose
      date = known.answers.get(fact) else return :loose
      :same_breaks(date - own_date)
    }
    else => none
  }
}

fn questions_about(remaining: Condition, criteria: Criteria, known: Known) -> List<Question> {
  spec measures = criteria.measures
  claim every question in result {
    any at in 0..measures.size {
      awaits(known, measures[at], question) and logic.depends_on(remaining, at)
    }
  }

  claim every at in 0..measures.size {
    if logic.depends_on(remaining, at) and not is_known(known, measures[at]) {
      not result.is_empty()
    }
  }

  claim every at in 0..measures.size {
    every question: Question {
      if logic.depends_on(remaining, at) and awaits(known, measures[at], question) {
        result.has(question)
          or (question is :breaks | :kinds_of_breaks
            and awaits(known, measures[at], :fact(measures[at].fact()))
            and logic.treats_alike(remaining, at, times.any_time(criteria.deadline)))
      }
    }
  }

  // Breaks can't take a time below 0, so the date alone decides whether it's negative.
  any_time = times.any_time(criteria.deadline)
  on_breaks: Question = if known.deduction.has_list { :kinds_of_breaks } else { :breaks }

  var questions = List<Question>()
  for at, measure in criteria.measures {
    if not remaining.mentions(at) { continue }
    is_answered = known.answers.has(measure.fact())
    if not is_answered { questions.push_unique(:fact(measure.fact())) }
    if measure is :days_since_less_breaks(_) and known.deduction.is_in_doubt() {
      if is_answered or remaining.tells_apart(at, any_time) { questions.push_unique(on_breaks) }
    }
  }

  questions
}

// ## Which calls are accepted

// `before` has the call's present criteria, if it's being extended.
pub fn Criteria.check_acceptable(self, before: read Criteria? = none) {
  has_few_cases = if before is some(earlier) and earlier.is_exempt_from_links() {
    @has_few_cases_without_links()
  } else {
    @has_few_cases()
  }

  if not has_few_cases {
    fail rejection.invalid("the facts that are tested twice make over {max_cases} cases")
  }

  if assess(self, Profile {}) is :ineligible {
    fail rejection.invalid("nobody could meet these conditions")
  }
}

// Links didn't always count towards `max_cases`, so a call that was saved before they did may be
// over the limit. No other saved call can be, which is how to tell one. Its links aren't weighed,
// since that could take too long, and they don't count when it's extended, or it never could be.
pub fn Criteria.is_exempt_from_links(self) -> Bool { not @has_few_cases() }

// Whether `assess` tries at most `max_cases` cases for anyone. The empty profile has the widest
// bounds, and every profile links the same measures.
fn Criteria.has_few_cases(self) -> Bool {
  empty = Profile {}
  nobody = known_from(self, empty)
  @has_few_cases_for(nobody, all_links(self, nobody))
}

fn Criteria.has_few_cases_without_links(self) -> Bool {
  empty = Profile {}
  @has_few_cases_for(known_from(self, empty), links: [])
}

fn Criteria.has_few_cases_for(self, known: Known, links: [Link]) -> Bool {
  logic.has_few_cases(@condition, bounds_for(self, known), links, @choice_measures(), max_cases)
}

// ## Answering

pub spec fn possible_answers(measure: Measure) -> Range {
  match measure {
    :answer(_, possible) => possible
    :days_since_less_breaks(_) => Range { low: facts.real_days.low, high: facts.no_date }
  }
}

// Whether `later` says all that `profile` does about the measures, and has only possible answers.
pub spec fn adds_to(later: Profile, profile: Profile, measures: [Measure]) -> Bool {
  adds_answers(later.answers, profile.answers, measures)
    and (profile.breaks is none
      or (later.breaks is some(taken) and deductions.fills_in(taken, profile.breaks)))
}

spec fn adds_answers(later: Map<Name, Int>, answers: Map<Name, Int>, measures: [Measure]) -> Bool {
  every measure in measures {
    earlier = answers.get(measure.fact())
    possible = possible_answers(measure)
    match later.get(measure.fact()) {
      some(answer) =>
        possible.low <= answer <= possible.high and (earlier is none or earlier == answer)
      none => earlier is none
    }
  }
}

pub spec fn has_answered(profile: Profile, question: Question, rule: Rule) -> Bool {
  match question {
    :fact(name) => profile.answers.has(name)
    :breaks | :kinds_of_breaks =>
      profile.breaks is some(taken) and (deductions.have_kinds(taken) or rule.deducts_every_kind())
  }
}

// Whether each test has a measure and ranges that don't touch, and each measure has a value and is
// listed once.
pub spec fn is_well_formed(criteria: Criteria) -> Bool {
  logic.is_well_formed(criteria.condition)
    and logic.measures_needed(criteria.condition) <= criteria.measures.size
    and are_distinct(criteria.measures)
    and every measure in criteria.measures {
      possible_answers(measure).low <= possible_answers(measure).high
    }
}

pub spec fn are_distinct(measures: [Measure]) -> Bool {
  every j in 0..measures.size {
    every i in 0..j { measures[i] != measures[j] }
  }
}

// One round of questions is enough. Whoever answers all that they were asked gets a definite
// verdict, whatever they answer and whatever else is still missing.
pub proof fn answering_settles(criteria: Criteria, profile: Profile, later: Profile) {
  require is_well_formed(criteria), adds_to(later, profile, criteria.measures)
  claim if assess(criteria, profile) is :uncertain(questions)
      and every question in questions { has_answered(later, question, criteria.rule) } {
    assess(criteria, later) is :eligible | :ineligible
  }

  if known_from(criteria, profile) returns known and known_from(criteria, later) returns more {
    spec (given, filled) = if criteria.tests_breaks() {
      (profile.breaks, later.breaks)
    } else {
      (none, none)
    }

    deductions.filling_in_narrows(criteria.rule, given, filled, known.deduction, more.deduction)
    knowing_settles(criteria, known, more)
  }
}
