part of deductions

pub spec fn is_made_from(deduction: Deduction, rule: Rule, given: List<Break>?) -> Bool {
  surely = deduction.surely.breaks
  possibly = deduction.possibly.breaks
  deduction.cap == rule.cap and deduction.has_list == (given is not none) and match given {
    some(list) => possibly == list.filter(gap => rule.may_count(gap))
      and surely == possibly.filter(gap => rule.is_sure_of(gap))
    none => surely.size == 0 and possibly == [all_time]
  }
}

// Whether no day is worth more in the first list than in the second.
spec fn is_within(fewer: [Break], more: [Break]) -> Bool {
  every day: Int { share_on(fewer, day) <= share_on(more, day) }
}

proof fn sums_are_in_order(fewer: [Break], more: [Break], start: Int, end: Int) {
  require every day in start + 1..=end { share_on(fewer, day) <= share_on(more, day) }
  claim sum_shares(fewer, start, end) <= sum_shares(more, start, end)
}

pub proof fn other_kinds_are_left_out(
  rule: Rule,
  first: List<Break>,
  second: List<Break>,
  deadline: DayNumber,
) {
  require without_other_kinds(first, rule) == without_other_kinds(second, rule)
  claim identical(rule.apply(first, deadline), rule.apply(second, deadline))

  other_kinds_never_count(rule, first)
  other_kinds_never_count(rule, second)
}

proof fn other_kinds_never_count(rule: Rule, taken: [Break]) {
  claim taken.filter(gap => rule.may_count(gap))
    == without_other_kinds(taken, rule).filter(gap => rule.may_count(gap))
}

// ## A later date has fewer days deducted, by one a day at most

proof fn later_start_counts_less(taken: [Break], early: Int, late: Int, end: Int) {
  require early <= late
  claim 0 <= sum_shares(taken, early, end) - sum_shares(taken, late, end) <= 100 * (late - early)
}

pub proof fn later_date_deducts_less(
  rule: Rule,
  taken: [Break],
  early: Int,
  late: Int,
  deadline: Int,
) {
  require early <= late
  claim 0
    <= days_deducted(rule, taken, early, deadline) - days_deducted(rule, taken, late, deadline)
    <= late - early
}

// ## Answers only narrow what could be deducted

proof fn truth_is_between(
  deduction: Deduction,
  rule: Rule,
  given: List<Break>?,
  truth: [Break],
  date: Int,
) {
  require is_made_from(deduction, rule, given), could_be(truth, given)
  claim least_days(deduction, date)
    <= days_deducted(rule, truth, date, deduction.deadline)
    <= most_days(deduction, date)

  prove is_within(deduction.surely.breaks, counted_by(rule, truth))
  prove is_within(counted_by(rule, truth), deduction.possibly.breaks)

  sums_are_in_order(deduction.surely.breaks, counted_by(rule, truth), date, deduction.deadline)
  sums_are_in_order(counted_by(rule, truth), deduction.possibly.breaks, date, deduction.deadline)
}

pub proof fn filling_in_narrows(
  rule: Rule,
  given: List<Break>?,
  later: List<Break>?,
  wide: Deduction,
  narrow: Deduction,
) {
  require is_made_from(wide, rule, given),
    is_made_from(narrow, rule, later),
    wide.deadline == narrow.deadline
  require given is none or (later is some(list) and fills_in(list, given))
  claim narrows(narrow, wide)

  prove is_within(wide.surely.breaks, narrow.surely.breaks)
  prove is_within(narrow.possibly.breaks, wide.possibly.breaks)
  prove every date: Int {
    least_days(wide, date) <= least_days(narrow, date)
      and most_days(narrow, date) <= most_days(wide, date)
  } by {
    sums_are_in_order(wide.surely.breaks, narrow.surely.breaks, date, wide.deadline)
    sums_are_in_order(narrow.possibly.breaks, wide.possibly.breaks, date, wide.deadline)
  }
}

pub spec fn narrows(narrow: Deduction, wide: Deduction) -> Bool {
  narrow.deadline == wide.deadline and every date: Int {
    least_days(wide, date) <= least_days(narrow, date)
      and most_days(narrow, date) <= most_days(wide, date)
  }
}

pub proof fn no_doubt_leaves_one_number(deduction: Deduction, date: Int) {
  claim has_doubt(deduction) or least_days(deduction, date) == most_days(deduction, date)

  spec (surely, possibly) = (deduction.surely.breaks, deduction.possibly.breaks)
  spec start = facts.real_days.low - 1

  if date <= deduction.deadline {
    spec (early, late) = (min(date, start), max(date, start))
    breaks.sum_in_two(surely, early, late, deduction.deadline)
    breaks.sum_in_two(possibly, early, late, deduction.deadline)
    sums_are_in_order(surely, possibly, early, late)
  }
}

// ## Each number from the least to the most could be deducted
//
// Suppose that what's missing doesn't count up to some day, the *turn*, and counts after it. Moving
// the turn on by a day takes one day off at most, so no number is skipped.

spec fn sum_with_turn(deduction: Deduction, date: Int, turn: Int) -> Int {
  sum_shares(deduction.surely.breaks, date, turn)
    + sum_shares(deduction.possibly.breaks, turn, deduction.deadline)
}

// The first turn from `from` on that deducts at most this many days.
spec fn turn_for(days: Int, deduction: Deduction, date: Int, from: Int) -> Int {
  claim if date <= from <= deduction.deadline
      and least_days(deduction, date)
        <= days
        <= whole_days(sum_with_turn(deduction, date, from), deduction.cap) {
    from <= result <= deduction.deadline
      and whole_days(sum_with_turn(deduction, date, result), deduction.cap) == days
  } by {
    later_start_counts_less(deduction.possibly.breaks, from, from + 1, deduction.deadline)
  }

  decreases deduction.deadline - from

  if from >= deduction.deadline { return from }
  if whole_days(sum_with_turn(deduction, date, from), deduction.cap) <= days { return from }
  turn_for(days, deduction, date, from + 1)
}

// A kind that the rule doesn't deduct, if there is one.
spec fn unnamed_kind(rule: Rule) -> BreakKind {
  claim rule.kinds.has(result) == rule.deducts_every_kind()

  BreakKind.all.first_where(kind => not rule.kinds.has(kind)) else :other
}

// The part of the break that's up to the turn, or after it. It's all of a break that's on one side.
spec fn piece_of(gap: Break, rule: Rule, turn: Int, is_after: Bool) -> Break {
  if gap.kind is not none { return gap }
  if gap.first > turn or (is_after and gap.last > turn) {
    Break { ..gap, first: max(gap.first, turn + 1), kind: rule.kinds[0] }
  } else {
    Break { ..gap, last: min(gap.last, turn), kind: unnamed_kind(rule) }
  }
}

spec fn truth_with_turn(rule: Rule, given: List<Break>?, turn: DayNumber) -> [Break] {
  if given is some(list) {
    return list.map(gap => piece_of(gap, rule, turn, false))
      + list.map(gap => piece_of(gap, rule, turn, true))
  }

  if turn == all_time.last { return [] }
  [Break { ..all_time, first: turn + 1, kind: rule.kinds[0] }]
}

spec fn counted_on(day: Int, turn: Int, deduction: Deduction) -> [Break] {
  if day <= turn { deduction.surely.breaks } else { deduction.possibly.breaks }
}

spec fn turns_at(turn: Int, counted: [Break], deduction: Deduction) -> Bool {
  every day: Int {
    share_on(counted, day) == share_on(counted_on(day, turn, deduction), day)
  }
}

// Whether `pieces` has both pieces of each break, and nothing else.
spec fn are_pieces_of(pieces: [Break], list: [Break], rule: Rule, turn: Int) -> Bool {
  (every gap in list {
    pieces.has(piece_of(gap, rule, turn, false)) and pieces.has(piece_of(gap, rule, turn, true))
  })
    and every piece in pieces {
      any gap in list {
        piece == piece_of(gap, rule, turn, false) or piece == piece_of(gap, rule, turn, true)
      }
    }
}

proof fn pieces_count_alike(
  pieces: [Break],
  list: [Break],
  rule: Rule,
  turn: Int,
  day: Int,
  counted: [Break],
) {
  require are_pieces_of(pieces, list, rule, turn)
  require every gap: Break {
    counted.has(gap)
      == (list.has(gap) and rule.may_count(gap) and (day > turn or rule.is_sure_of(gap)))
  }

  claim share_on(counted_by(rule, pieces), day) == share_on(counted, day)

  prove every gap in counted {
    if gap.covers(day) { gap.share <= share_on(counted_by(rule, pieces), day) }
  } by {
    spec piece = piece_of(gap, rule, turn, day > turn)
    prove pieces.has(piece) and piece.covers(day) and piece.share == gap.share
  }

  prove every piece in counted_by(rule, pieces) {
    if piece.covers(day) { piece.share <= share_on(counted, day) }
  }
}

proof fn turn_could_be(deduction: Deduction, rule: Rule, given: List<Break>?, turn: DayNumber) {
  require is_made_from(deduction, rule, given)

  spec truth = truth_with_turn(rule, given, turn)
  claim could_be(truth, given)
  claim turns_at(turn, counted_by(rule, truth), deduction)

  if given is some(list) {
    prove are_pieces_of(truth, list, rule, turn)
    prove every day: Int {
      share_on(counted_by(rule, truth), day) == share_on(counted_on(day, turn, deduction), day)
    } by {
      pieces_count_alike(truth, list, rule, turn, day, counted_on(day, turn, deduction))
    }
  }
}

proof fn turn_adds_up(deduction: Deduction, counted: [Break], date: DayNumber, turn: DayNumber) {
  require turns_at(turn, counted, deduction), date <= turn <= deduction.deadline
  claim sum_shares(counted, date, deduction.deadline) == sum_with_turn(deduction, date, turn)
}

proof fn all_between_are_possible(
  deduction: Deduction,
  rule: Rule,
  given: List<Break>?,
  date: Int,
  days: Int,
) {
  require is_made_from(deduction, rule, given), facts.real_days.low <= date
  require least_days(deduction, date) <= days <= most_days(deduction, date)
  claim could_deduct(days, rule, given, date, deduction.deadline)

  spec deadline = deduction.deadline
  spec turn = if date <= deadline { turn_for(days, deduction, date, date) } else { deadline }
  spec truth = truth_with_turn(rule, given, turn)
  turn_could_be(deduction, rule, given, turn)
  if date <= deadline { turn_adds_up(deduction, counted_by(rule, truth), date, turn) }
}
