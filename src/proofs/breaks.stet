part of breaks

spec fn sum_stretches(stretches: [Stretch], start: Int) -> Int {
  last = stretches.last() else return 0
  sum_stretches(stretches[..stretches.size - 1], start) + last.worth_after(start)
}

spec fn Stretch.worth_after(self, start: Int) -> Int {
  if @last > start { @share * (@last - max(@first - 1, start)) } else { 0 }
}

pub proof fn sum_in_two(breaks: [Break], start: Int, middle: Int, end: Int) {
  require start <= middle <= end
  claim sum_shares(breaks, start, end)
    == sum_shares(breaks, start, middle) + sum_shares(breaks, middle, end)
}

proof fn sum_of_equal_days(breaks: [Break], start: Int, end: Int, share: Int) {
  require every day in start + 1..=end { share_on(breaks, day) == share }
  claim sum_shares(breaks, start, end) == share * max(end - start, 0)

  decreases end - start

  if start < end { sum_of_equal_days(breaks, start, end - 1, share) }
}

proof fn one_more_stretch(breaks: [Break], stretches: [Stretch], next: Stretch) {
  require next.first <= next.last
  require every day in next.first..=next.last { share_on(breaks, day) == next.share }
  require every start: Int {
    sum_stretches(stretches, start) == sum_shares(breaks, start, next.first - 1)
  }

  claim every start: Int {
    sum_stretches(stretches + [next], start) == sum_shares(breaks, start, next.last)
  } by {
    sum_of_equal_days(breaks, max(next.first - 1, start), next.last, next.share)
    if start < next.first { sum_in_two(breaks, start, next.first - 1, next.last) }
  }
}
