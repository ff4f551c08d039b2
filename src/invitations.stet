// A tester can bring a friend into their cluster, while the release has room.
import error
import ./admission
import ./state { ReleaseId, State, Tester }

pub fn invite(edit state: State, id: ReleaseId, inviter: Str, guest: Str) {
  release = state.release(id)
  _ = state.account(id.graph, guest)
  host = state.testers.get((id, inviter))
    else fail error.conflict("The inviter doesn't have this feature.", code: "inviter_not_in")

  if not state.friends_of(id.graph, inviter).has(guest) {
    fail error.conflict("A tester can only invite a friend.", code: "not_friends")
  }

  if admission.refusal(state, id, guest) is some(refusal) {
    fail error.conflict("{refusal.message}", code: "{refusal}")
  }

  if state.audience_size(id) >= release.goal.limit {
    fail error.conflict("The audience is at its limit.", code: "audience_full")
  }

  admission.admit(edit state, id, guest, Tester { cluster: host.cluster, invited_by: inviter })
}
