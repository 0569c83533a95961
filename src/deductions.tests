const deadline = 1_000
const parental: Rule = Rule { kinds: [:parental] }

// The fewest and the most days that could be deducted since day 0.
fn deducted(rule: Rule, given: List<Break>?) -> (Int, Int) {
  deduction = rule.apply(given, deadline)
  (deduction.least(0), deduction.most(0))
}

test "a break counts if its kind is named, and may count if it has none" {
  leave = Break { first: 1, last: 10 }
  expect deducted(parental, [Break { ..leave, kind: :parental }]) == (10, 10)
  expect deducted(parental, [Break { ..leave, kind: :other }]) == (0, 0)
  expect deducted(parental, [leave]) == (0, 10)
  expect deducted(Rule { kinds: BreakKind.all.reversed() }, [leave]) == (10, 10)
}

test "part-time breaks only count pro rata, and are rounded up once, before the cap" {
  thirds = [1, 3, 5, 7].map(day => Break { first: day, last: day, share: 33 })
  expect deducted(Rule {}, thirds) == (0, 0)
  expect deducted(Rule { is_pro_rata: true }, thirds) == (2, 2)
  expect deducted(Rule { is_pro_rata: true, cap: 1 }, thirds) == (1, 1)
}

test "breaks that haven't been given could take all of the time, up to the cap" {
  expect deducted(parental, none) == (0, deadline)
  expect deducted(Rule { cap: 730 }, none) == (0, 730)
}

// ## Against a model that tries both a named kind and another, for each day that has none

const last_day = 5

type Day = Int where 0 <= it <= last_day + 1

data Period { ends: (Day, Day), kind: BreakKind?, share: breaks.Share? }

// `true_kind` gives each day's kind, for the breaks that have none.
fn model_days(rule: Rule, taken: [Break], date: Int, true_kind: fn(Int) -> BreakKind) -> Int {
  var hundredths = 0
  for day in date + 1..=last_day {
    var worth = 0
    for gap in taken {
      if day < gap.first or day > gap.last { continue }
      if gap.share < 100 and not rule.is_pro_rata { continue }
      if rule.kinds.has(gap.kind else true_kind(day)) { worth = max(worth, gap.share) }
    }

    hundredths += worth
  }

  var days = 0
  while days * 100 < hundredths and rule.cap != days { days += 1 }
  days
}

test "what could be deducted is each number from the least to the most, and no other" (
  periods: [Period; 3],
  named: [BreakKind; 2],
  is_pro_rata: Bool,
  date: Day,
) {
  taken = periods.map(period => {
    (a, b) = period.ends
    Break { first: min(a, b), last: max(a, b), kind: period.kind, share: period.share else 100 }
  })

  unnamed = BreakKind.all.first_where(kind => not named.has(kind)) else panic("there are six")
  kind_lists: List<List<BreakKind>> = [copy named[..], BreakKind.all]
  caps: List<Cap?> = [none, 1, 3]
  for kinds in kind_lists {
    for cap in caps {
      rule = Rule { kinds, is_pro_rata, cap }
      outcomes = List.filled_by(2 << last_day, bits => {
        model_days(rule, taken, date, day => if ((bits >> day) & 1) == 1 {
          named[0]
        } else {
          unnamed
        })
      })

      deduction = rule.apply(taken, last_day)
      least = deduction.least(date)
      expect Set.of(outcomes)
        == Set.of(List.filled_by(deduction.most(date) - least + 1, more => least + more))
    }
  }
}
