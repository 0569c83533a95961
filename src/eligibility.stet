// Decides whether a researcher meets a call's conditions. There's no clock here, so the only date
// that anyone can be judged at is the deadline.
part proofs/eligibility

import time { DayNumber }
import ./breaks { Break }
import ./facts { Kind }
import ./logic { Condition, Range }
import ./names { Name }
import ./profiles { Profile }
import ./times { Link, Tie }

// This keeps the work of assessing one researcher small.
pub const max_cases = 1_024

// A number that conditions can test. The days since a date are negative if it's after the deadline.
pub type Measure = answer(fact: Name, possible: Range) | days_since_less_breaks(fact: Name)

// The condition's tests refer to the measures by position.
pub data Criteria { deadline: DayNumber, measures: List<Measure>, condition: Condition }

pub type Question = fact(Name) | breaks
pub type Verdict = eligible | ineligible | uncertain(List<Question>)

pub fn Measure.fact(self) -> Name {
  match self {
    :answer(fact, _) | :days_since_less_breaks(fact) => fact
  }
}

// ## What it means to be eligible

// Whether `truth` could be the whole truth about someone who has only told us `profile`.
pub spec fn completes(truth: Profile, profile: Profile, criteria: Criteria) -> Bool {
  truth.breaks is not none
    and (profile.breaks is none or profile.breaks == truth.breaks)
    and every measure in criteria.measures { is_answered_in(truth, profile, measure) }
}

pub spec fn is_answered_in(truth: Profile, profile: Profile, measure: Measure) -> Bool {
  answer = truth.answers.get(measure.fact()) else return false
  if profile.answers.get(measure.fact()) is some(given) { return answer == given }
  match measure {
    :answer(_, possible) => possible.low <= answer <= possible.high
    :days_since_less_breaks(_) => facts.real_days.low <= answer <= facts.no_date
  }
}

pub spec fn true_value(measure: Measure, deadline: Int, truth: Profile) -> Int {
  answer = truth.answers.get(measure.fact()) else 0
  match measure {
    :answer(_, _) => answer
    :days_since_less_breaks(_) => times.time_less_breaks(answer, truth.breaks else [], deadline)
  }
}

pub spec fn true_world(criteria: Criteria, truth: Profile) -> [Int] {
  criteria.measures.map(measure => true_value(measure, criteria.deadline, truth))
}

pub spec fn qualifies(truth: Profile, criteria: Criteria) -> Bool {
  logic.holds(criteria.condition, true_world(criteria, truth))
}

// Whether the measure needs the answer to this question, and the profile doesn't have it.
pub spec fn lacks(profile: Profile, measure: Measure, question: Question) -> Bool {
  match question {
    :fact(name) => name == measure.fact() and not profile.answers.has(name)
    :breaks => measure is :days_since_less_breaks(_) and profile.breaks is none
  }
}

pub spec fn is_known(profile: Profile, measure: Measure) -> Bool {
  not lacks(profile, measure, :fact(measure.fact())) and not lacks(profile, measure, :breaks)
}

// Whether the range has just the values that the measure could have at the deadline.
spec fn is_exact(range: Range, measure: Measure, deadline: Int, profile: Profile) -> Bool {
  answer = profile.answers.get(measure.fact())
  match (measure, answer) {
    (:answer(_, possible), none) => range == possible
    (:answer(_, _), some(given)) => range.low == given and range.high == given
    (:days_since_less_breaks(_), _) =>
      times.are_possible_times(range, answer, profile.breaks, deadline)
  }
}

// ## Deciding

pub fn assess(criteria: Criteria, profile: Profile) -> Verdict {
  // Nobody is excluded if the facts that they haven't given could make them eligible, and nobody is
  // called eligible if those could rule them out.
  claim every truth: Profile {
    if completes(truth, profile, criteria) {
      match result {
        :ineligible => not qualifies(truth, criteria)
        :eligible => qualifies(truth, criteria)
        :uncertain(_) => true
      }
    }
  }

  // Each question is for a missing fact, in a part of the conditions that isn't settled.
  claim if result is :uncertain(questions) {
    every question in questions {
      any at in 0..criteria.measures.size {
        lacks(profile, criteria.measures[at], question)
          and logic.is_open(criteria.condition, bounds_for(criteria, profile), at)
      }
    }
  }

  // There's always something to ask, so whoever keeps answering gets a definite verdict.
  claim if result is :uncertain(questions) { not questions.is_empty() }

  remaining =
    logic.reduce(criteria.condition, bounds_for(criteria, profile), links_for(criteria, profile))
  match remaining {
    :settled(true) => :eligible
    :settled(false) => :ineligible
    else => :uncertain(questions_about(remaining, criteria, profile))
  }
}

fn bounds_for(criteria: Criteria, profile: Profile) -> List<Range> {
  claim every truth: Profile {
    if completes(truth, profile, criteria) {
      logic.is_possible(true_world(criteria, truth), result)
    }
  }

  // No measure has a value that it couldn't really have, which could make a settled test look open.
  claim result.size == criteria.measures.size and every at, measure in criteria.measures {
    is_exact(result[at], measure, criteria.deadline, profile)
  }

  criteria.measures.map(measure => measure.bounds(criteria.deadline, profile))
}

// The values that the measure could have at the deadline.
fn Measure.bounds(self, deadline: DayNumber, profile: Profile) -> Range {
  // Once its facts are given, it has just one.
  claim if is_known(profile, self) { result.low == result.high }

  // Until then it has no more than its fact allows, or a settled test could look open.
  claim match (self, profile.answers.get(@fact())) {
    (:answer(_, possible), none) => result == possible
    (:days_since_less_breaks(_), some(date)) =>
      min(deadline - date, 0) <= result.low and result.high <= deadline - date
    else => true
  }

  // A time less breaks has just the values that some date and breaks would give it.
  claim if self is :days_since_less_breaks(fact) {
    times.are_possible_times(result, profile.answers.get(fact), profile.breaks, deadline)
  }

  answer = profile.answers.get(@fact())
  match self {
    :answer(_, possible) => if answer is some(given) { logic.exactly(given) } else { possible }
    :days_since_less_breaks(_) => times.time_bounds(answer, profile.breaks, deadline)
  }
}

// Whether `assess` tries at most `max_cases` cases for anyone. The empty profile has the widest
// bounds, and every profile links the same measures.
pub fn Criteria.has_few_cases(self) -> Bool {
  nobody = Profile {}
  logic.has_few_cases(@condition, bounds_for(self, nobody), all_links(self, nobody), max_cases)
}

// A call that was saved before links counted towards the limit may have too many cases with them.
fn links_for(criteria: Criteria, profile: Profile) -> List<Link> {
  links = all_links(criteria, profile)
  if links.is_empty() or criteria.has_few_cases() { links } else { [] }
}

fn all_links(criteria: Criteria, profile: Profile) -> List<Link> {
  // No link rules out what could be true.
  claim every truth: Profile {
    if completes(truth, profile, criteria) {
      times.keeps_links(true_world(criteria, truth), result)
    }
  } by {
    truth_keeps_links(criteria, profile, truth, result)
  }

  claim are_links_of(result, criteria, profile)

  var links = List<Link>()
  for to, measure in criteria.measures {
    :days_since_less_breaks(fact) = measure else continue
    for from, other in criteria.measures {
      invariant every link: Link {
        if is_link(link, criteria, profile)
            and (link.to < to or (link.to == to and link.from < from)) {
          links.has(link)
        }
      }

      if other.tie_to(fact, criteria.deadline, profile) is some(tie) {
        links.push(Link { from, to, tie })
      }
    }
  }

  links
}

// How the measure limits the time since `fact` less breaks, or none if it doesn't for any profile.
fn Measure.tie_to(self, fact: Name, deadline: DayNumber, profile: Profile) -> Tie? {
  match self {
    :answer(own, possible) if own == fact and possible == Kind.date.answers() =>
      // A date that has been given is already in the time's bounds.
      if profile.answers.has(fact) { :loose } else { :own_date(profile.breaks, deadline) }
    :days_since_less_breaks(own) if own != fact => {
      own_date = profile.answers.get(own) else return :loose
      date = profile.answers.get(fact) else return :loose
      :same_breaks(date - own_date)
    }
    else => none
  }
}

fn questions_about(remaining: Condition, criteria: Criteria, profile: Profile) -> List<Question> {
  spec measures = criteria.measures
  claim every question in result {
    any at in 0..measures.size {
      lacks(profile, measures[at], question) and logic.depends_on(remaining, at)
    }
  }

  claim every at in 0..measures.size {
    if logic.depends_on(remaining, at) and not is_known(profile, measures[at]) {
      not result.is_empty()
    }
  }

  claim every at in 0..measures.size {
    every question: Question {
      if logic.depends_on(remaining, at) and lacks(profile, measures[at], question) {
        result.has(question)
          or (question is :breaks
            and lacks(profile, measures[at], :fact(measures[at].fact()))
            and logic.treats_alike(remaining, at, times.any_time(criteria.deadline)))
      }
    }
  }

  // Breaks can't take a time below 0, so the date alone decides whether it's negative.
  any_time = times.any_time(criteria.deadline)

  var questions = List<Question>()
  for at, measure in criteria.measures {
    if not remaining.mentions(at) { continue }
    is_answered = profile.answers.has(measure.fact())
    if not is_answered { questions.push_unique(:fact(measure.fact())) }
    if measure is :days_since_less_breaks(_) and profile.breaks is none {
      if is_answered or remaining.tells_apart(at, any_time) { questions.push_unique(:breaks) }
    }
  }

  questions
}

// ## Answering

pub spec fn possible_answers(measure: Measure) -> Range {
  match measure {
    :answer(_, possible) => possible
    :days_since_less_breaks(_) => Range { low: facts.real_days.low, high: facts.no_date }
  }
}

// Whether `later` says all that `profile` does about the measures, and has only possible answers.
pub spec fn adds_to(later: Profile, profile: Profile, measures: [Measure]) -> Bool {
  (profile.breaks is none or profile.breaks == later.breaks) and every measure in measures {
    earlier = profile.answers.get(measure.fact())
    possible = possible_answers(measure)
    match later.answers.get(measure.fact()) {
      some(answer) =>
        possible.low <= answer <= possible.high and (earlier is none or earlier == answer)
      none => earlier is none
    }
  }
}

pub spec fn has_answered(profile: Profile, question: Question) -> Bool {
  match question {
    :fact(name) => profile.answers.has(name)
    :breaks => profile.breaks is not none
  }
}

// Whether each test has a measure and ranges that don't touch, and each measure has a value and is
// listed once.
pub spec fn is_well_formed(criteria: Criteria) -> Bool {
  logic.is_well_formed(criteria.condition)
    and logic.measures_needed(criteria.condition) <= criteria.measures.size
    and are_distinct(criteria.measures)
    and every measure in criteria.measures {
      possible_answers(measure).low <= possible_answers(measure).high
    }
}

pub spec fn are_distinct(measures: [Measure]) -> Bool {
  every j in 0..measures.size {
    every i in 0..j { measures[i] != measures[j] }
  }
}

// One round of questions is enough. Whoever answers all that they were asked gets a definite
// verdict, whatever they answer and whatever else is still missing.
pub proof fn answering_settles(criteria: Criteria, profile: Profile, later: Profile) {
  require is_well_formed(criteria), adds_to(later, profile, criteria.measures)
  claim if assess(criteria, profile) is :uncertain(questions)
      and every question in questions { has_answered(later, question) } {
    assess(criteria, later) is :eligible | :ineligible
  }

  if bounds_for(criteria, profile) returns wide
      and bounds_for(criteria, later) returns narrow
      and links_for(criteria, profile) returns links
      and links_for(criteria, later) returns later_links
      and logic.reduce(criteria.condition, wide, links) returns remaining
      and assess(criteria, profile) returns :uncertain(questions)
      and every question in questions { has_answered(later, question) } {
    // Answers only rule worlds out, so what remained still means what the whole condition does.
    prove every at in 0..criteria.measures.size {
      wide[at].low <= narrow[at].low <= narrow[at].high <= wide[at].high
    } by {
      answer_narrows(criteria.measures[at], criteria.deadline, profile, later, wide[at], narrow[at])
    }

    if all_links(criteria, profile) returns all and all_links(criteria, later) returns later_all {
      answers_tighten_links(criteria, profile, later, narrow, all, later_all)
      links_are_complete(criteria, later, later_all)
      links_can_hold(criteria, later, narrow, later_all)
    }

    prove every truth: Bool {
      if logic.is_always(remaining, narrow, [], truth) {
        logic.is_always(criteria.condition, narrow, later_links, truth)
      }
    }

    spec any_time = times.any_time(criteria.deadline)
    prove every at in 0..criteria.measures.size {
      if logic.depends_on(remaining, at) and narrow[at].low != narrow[at].high {
        any_time.low <= narrow[at].low
          and narrow[at].high <= any_time.high
          and logic.treats_alike(remaining, at, any_time)
      }
    } by {
      spec measure = criteria.measures[at]
      prove if lacks(profile, measure, :fact(measure.fact())) {
        questions.has(:fact(measure.fact()))
      }

      prove not is_known(later, measure)
      prove lacks(profile, measure, :breaks) and not questions.has(:breaks)
    }

    // Nothing that remained can go either way now, so all worlds agree, and `reduce` sees that.
    logic.known_measures_decide(remaining, narrow, any_time)
    prove if logic.reduce(criteria.condition, narrow, later_links) returns rest {
      rest is :settled(_)
    }
  }
}
