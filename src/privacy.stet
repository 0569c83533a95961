// Proves that what's in a profile makes no difference to anyone but its owner. Nothing calls this.
//
// Each function acts in two states that differ only in the owner's profile. The replies and the
// refusals have to be the same, and after a write the states may still differ only there, so the
// same goes for any run of requests. Add a function here for each new way to read or edit the
// State.
import time
import ./commands
import ./feed { Feed }
import ./names { Name }
import ./profiles { Profile }
import ./protocol { ProfileEdit, Query, StaffCommand }
import ./rejection { Rejection }
import ./replies { Row }
import ./state { ResearcherId, State }

// What the owner's profile holds in the second state.
pub data Secret { owner: ResearcherId, profile: Profile }

type Outcome<T> = replied(T) | refused(Rejection)

fn outcome<T>(request: fn() -> T fails Rejection) -> Outcome<T> {
  :replied(request() catch rejection { return :refused(rejection) })
}

fn with_secret(state: State, secret: Secret) -> State {
  claim if state.has_profile(secret.owner) { result.find_profile(secret.owner) == secret.profile }

  var other = copy state
  other.update_profile(secret.owner, profile => profile = secret.profile) catch _ {}
  other
}

pub fn hidden_from_queries(state: State, secret: Secret, query: Query, today: time.Date) -> Bool
    fails nothing {
  claim result

  other = with_secret(state, secret)
  outcome(() => commands.run_query(state, query, today))
    == outcome(() => commands.run_query(other, query, today))
}

pub fn hidden_from_rows(state: State, secret: Secret, row: Row) -> Bool fails nothing {
  claim result

  row.describe(state) == row.describe(with_secret(state, secret))
}

pub fn hidden_from_other_profiles(state: State, secret: Secret, viewer: ResearcherId) -> Bool
    fails nothing {
  claim result

  if viewer == secret.owner { return true }
  other = with_secret(state, secret)
  state.has_profile(viewer) == other.has_profile(viewer)
    and outcome(() => commands.describe_profile(state, viewer))
      == outcome(() => commands.describe_profile(other, viewer))
}

pub fn hidden_from_deductions(
  state: State,
  secret: Secret,
  viewer: ResearcherId,
  call: Name,
) -> Bool fails nothing {
  claim result

  if viewer == secret.owner { return true }
  other = with_secret(state, secret)
  outcome(() => commands.describe_deducted(state, viewer, call))
    == outcome(() => commands.describe_deducted(other, viewer, call))
}

pub fn hidden_from_rounds(
  state: State,
  secret: Secret,
  edit feed: Feed,
  today: time.Date,
) -> ProofOnly<Bool> fails nothing {
  claim result

  if feed.researcher == secret.owner { return proof_only(true) }
  other = with_secret(state, secret)
  var other_feed = copy feed
  is_same = feed.is_behind(state) == other_feed.is_behind(other)
    and feed.begin_round(state, today) == other_feed.begin_round(other, today)
  proof_only(is_same and identical(feed, other_feed))
}

pub fn hidden_from_notices(
  state: State,
  secret: Secret,
  edit feed: Feed,
  call: Name,
  today: time.Date,
) -> ProofOnly<Bool> fails nothing {
  claim result

  other = with_secret(state, secret)
  var other_feed = copy feed
  is_same = feed.notice_for(call, state, today) == other_feed.notice_for(call, other, today)
  proof_only(is_same and identical(feed, other_feed))
}

pub fn hidden_from_staff(
  state: State,
  secret: Secret,
  command: StaffCommand,
  today: time.Date,
) -> ProofOnly<Bool> fails nothing {
  claim result

  writes_alike(state, secret, draft => commands.run_staff_command(edit draft, command, today))
}

pub fn hidden_from_edits(
  state: State,
  secret: Secret,
  editor: ResearcherId,
  change: ProfileEdit,
) -> ProofOnly<Bool> fails nothing {
  claim result

  if editor == secret.owner { return proof_only(true) }
  writes_alike(state, secret, draft => commands.edit_profile(edit draft, editor, change))
}

pub fn hidden_from_joining(state: State, secret: Secret, id: ResearcherId) -> ProofOnly<Bool>
    fails nothing {
  claim result

  writes_alike(state, secret, draft => draft.add_profile(id))
}

pub fn hidden_from_leaving(state: State, secret: Secret, id: ResearcherId) -> ProofOnly<Bool>
    fails nothing {
  claim result

  writes_alike(state, secret, draft => draft.remove_profile(id))
}

inline fn writes_alike(
  state: State,
  secret: Secret,
  write: fn(edit State) fails Rejection,
) -> ProofOnly<Bool> {
  var first = copy state, second = with_secret(state, secret)

  // allow(lost-edit): Both drafts are only compared.
  is_same = outcome(() => write(edit first)) == outcome(() => write(edit second))
  proof_only(is_same and first.differs_only_in(secret.owner, second))
}
