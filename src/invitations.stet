// A tester can bring a friend into their cluster, while the release has room.
import error
import ./admission
import ./guarantees { everyone_stays, is_valid, may_join }
import ./state { ReleaseId, State, Tester }

pub fn invite(edit state: State, id: ReleaseId, inviter: Str, guest: Str) {
  claim if is_valid(old state) { is_valid(state) }
  claim everyone_stays(old state, state)
  claim guarantees.newcomers_have_new_apps(old state, state)
  claim if guarantees.friendships_go_both_ways(old state) {
    guarantees.newcomers_have_friends(old state, state)
  }

  // Just when an invitation is accepted, since refusing them all would keep the other rules.
  claim succeeds
    == (guarantees.holds(old state, id, inviter)
      and (old state).friends.row((id.graph, inviter)) is some(friends)
      and friends.has(guest)
      and may_join(old state, id, guest)
      and (old state).releases.row(id) is some(found)
      and (old state).testers.count_in(:under(id)) < found.goal.limit)
  claim if succeeds {
    state.testers.row((id, guest))?.cluster == state.testers.row((id, inviter))?.cluster
  }

  release = state.release(id)
  _ = state.account(id.graph, guest)
  host = state.testers.get((id, inviter))
    else fail error.conflict("The inviter doesn't have this feature.", code: "inviter_not_in")

  if not state.friends_of(id.graph, inviter).has(guest) {
    fail error.conflict("A tester can only invite a friend.", code: "not_friends")
  }

  if admission.refusal(state, id, guest, admission.is_in_incompatible_trial(state, id, guest))
      is some(refusal) {
    fail error.conflict("{refusal.message}", code: "{refusal}")
  }

  if state.audience_size(id) >= release.goal.limit {
    fail error.conflict("The audience is at its limit.", code: "audience_full")
  }

  admission.admit(edit state, id, guest, Tester { cluster: host.cluster, invited_by: inviter })
}
