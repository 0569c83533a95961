// A funder's rule on career breaks, and the days that it deducts when the breaks, or some of their
// kinds, may be missing.
part proofs/deductions

import time { DayNumber }
import ./breaks { Break, BreakKind, full_time, share_on, sum_shares, Tally }
import ./facts

pub const max_cap = 50_000

pub type Cap = Int where 1 <= it <= max_cap

// The defaults are `deduct all`, which is what a call with no rule means.
pub data Rule {
  kinds: List<BreakKind> = BreakKind.all,
  is_pro_rata: Bool = false,
  cap: Cap? = none,
} where not kinds.is_empty()

// ## What a rule means

// The days that the rule deducts from the time since `date`, given breaks that all have kinds.
pub spec fn days_deducted(rule: Rule, taken: [Break], date: Int, deadline: Int) -> Int {
  // No day is deducted twice, and never more days than the cap.
  claim 0 <= result <= max(deadline - date, 0)
  claim if rule.cap is some(cap) { result <= cap }

  whole_days(sum_shares(counted_by(rule, taken), date, deadline), rule.cap)
}

spec fn counted_by(rule: Rule, taken: [Break]) -> [Break] {
  taken.filter(gap => {
    gap.kind is some(kind) and rule.kinds.has(kind) and (gap.share == 100 or rule.is_pro_rata)
  })
}

spec fn whole_days(hundredths: Int, cap: Cap?) -> Int {
  days = (hundredths + 99) / 100
  if cap is some(limit) and days > limit { limit } else { days }
}

pub spec fn Rule.deducts_every_kind(self) -> Bool {
  every kind: BreakKind { @kinds.has(kind) }
}

// The breaks, less those of the kinds that the rule doesn't name.
pub spec fn without_other_kinds(taken: [Break], rule: Rule) -> [Break] {
  taken.filter(gap => gap.kind is not some(kind) or rule.kinds.has(kind))
}

// ## What's missing

pub spec fn have_kinds(taken: [Break]) -> Bool {
  every gap in taken { gap.kind is not none }
}

// Whether `later` has the same days and shares as any breaks that were given, and the same kinds
// where they had one. So a break with no kind may have become several.
pub spec fn fills_in(later: [Break], given: List<Break>?) -> Bool {
  earlier = given else return true
  every day: Int {
    (every gap in earlier {
      not gap.covers(day) or any piece in later { piece.covers(day) and is_like(piece, gap) }
    })
      and every piece in later {
        not piece.covers(day) or any gap in earlier { gap.covers(day) and is_like(piece, gap) }
      }
  }
}

spec fn is_like(piece: Break, gap: Break) -> Bool {
  piece.share == gap.share and (gap.kind is none or piece.kind == gap.kind)
}

// Whether `truth` could be the whole truth about the breaks of someone who has only given these.
pub spec fn could_be(truth: [Break], given: List<Break>?) -> Bool {
  have_kinds(truth) and fills_in(truth, given)
}

// Unlike a List, this has no limit on its size, so any break can be split.
spec data Career { breaks: List<Break> }

pub spec fn could_deduct(
  days: Int,
  rule: Rule,
  given: List<Break>?,
  date: Int,
  deadline: Int,
) -> Bool {
  any truth: Career {
    could_be(truth.breaks, given) and days_deducted(rule, truth.breaks, date, deadline) == days
  }
}

// ## Deducting

const all_time: Break = Break { first: facts.real_days.low, last: facts.real_days.high }

// What a rule makes of one researcher's breaks, up to a deadline.
pub type Deduction {
  pub readonly deadline: DayNumber,
  pub readonly has_list: Bool,  // false if they haven't given their breaks
  surely: Frozen<Tally>,        // the breaks that count, whatever is missing
  possibly: Frozen<Tally>,      // those, and all that might
  cap: Cap?,
}
  claim @surely.end == @deadline and @possibly.end == @deadline
  claim is_within(@surely.breaks, @possibly.breaks)

pub spec fn least_days(deduction: Deduction, date: Int) -> Int {
  claim 0 <= result <= max(deduction.deadline - date, 0)

  whole_days(sum_shares(deduction.surely.breaks, date, deduction.deadline), deduction.cap)
}

pub spec fn most_days(deduction: Deduction, date: Int) -> Int {
  claim least_days(deduction, date) <= result <= max(deduction.deadline - date, 0) by {
    sums_are_in_order(deduction.surely.breaks, deduction.possibly.breaks, date, deduction.deadline)
  }

  whole_days(sum_shares(deduction.possibly.breaks, date, deduction.deadline), deduction.cap)
}

pub spec fn has_doubt(deduction: Deduction) -> Bool {
  start = facts.real_days.low - 1
  sum_shares(deduction.surely.breaks, start, deduction.deadline)
    != sum_shares(deduction.possibly.breaks, start, deduction.deadline)
}

pub fn Rule.apply(self, given: List<Break>?, deadline: DayNumber) -> Deduction {
  // What's really deducted is from the least to the most, whatever is missing.
  claim every truth: [Break] {
    every date: Int {
      if could_be(truth, given) {
        least_days(result, date)
          <= days_deducted(self, truth, date, deadline)
          <= most_days(result, date)
      }
    }
  } by {
    truth_is_between(result, self, given, truth, date)
  }

  // Each of those numbers could really be deducted.
  claim every date in facts.real_days.low..=facts.no_date {
    every days in least_days(result, date)..=most_days(result, date) {
      could_deduct(days, self, given, date, deadline)
    }
  } by {
    all_between_are_possible(result, self, given, date, days)
  }

  // Not even the most is more than the time that has passed, or than the cap.
  claim every date: Int {
    most_days(result, date) <= max(deadline - date, 0)
      and (@cap is not some(cap) or most_days(result, date) <= cap)
  }

  // A missing kind leaves no doubt if every kind is deducted.
  claim if given is some(list) and (have_kinds(list) or @deducts_every_kind()) {
    not has_doubt(result)
  }

  claim is_made_from(result, self, given) and result.deadline == deadline

  // Breaks that we haven't been told about could cover all of the time, or none of it.
  counted: List<Break> = if given is some(list) {
    list.filter(gap => @may_count(gap))
  } else {
    [all_time]
  }

  possibly = Frozen.of(Tally(counted, deadline))
  surely = if given is none {
    Frozen.of(Tally([], deadline))
  } else if possibly.breaks.all(gap => @is_sure_of(gap)) {
    possibly
  } else {
    Frozen.of(Tally(possibly.breaks.filter(gap => @is_sure_of(gap)), deadline))
  }

  Deduction { deadline, has_list: given is not none, surely, possibly, cap: @cap }
}

fn Rule.may_count(self, gap: Break) -> Bool {
  (gap.kind is not some(kind) or @kinds.has(kind)) and (gap.share == full_time or @is_pro_rata)
}

// Whether a break that may count does count.
fn Rule.is_sure_of(self, gap: Break) -> Bool {
  claim result == (gap.kind is not none or @deducts_every_kind())

  gap.kind is not none or BreakKind.all.all(kind => @kinds.has(kind))
}

// The fewest days that could be deducted from the time since this date.
pub fn Deduction.least(self, date: Int) -> Int {
  claim result == least_days(self, date)

  @to_days(@surely.after(date))
}

pub fn Deduction.most(self, date: Int) -> Int {
  claim result == most_days(self, date)

  @to_days(@possibly.after(date))
}

fn Deduction.to_days(self, hundredths: Int) -> Int {
  days = hundredths.ceil_div(full_time)
  min(days, @cap else days)
}

// Whether the worth of any day up to the deadline depends on what's missing.
pub fn Deduction.is_in_doubt(self) -> Bool {
  claim result == has_doubt(self)

  start = facts.real_days.low - 1
  @surely.after(start) != @possibly.after(start)
}
