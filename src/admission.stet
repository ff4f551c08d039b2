// Who may be brought into a release.
import ./state { ReleaseId, State, Tester }

pub table Refusal     | message: Literal {
  unknown             | "There's no such account."
  already_in          | "They already have this feature."
  in_comparison_group | "They're in the comparison group."
  app_too_old         | "Their app is too old for this feature."
  in_clashing_trial   | "They're in the trial of an incompatible feature."
}

// Returns why an account can't join a release, or none if it can.
pub fn refusal(state: State, id: ReleaseId, account: Str) -> Refusal? {
  release = state.releases.get(id) else return :unknown
  found = state.accounts.get((id.graph, account)) else return :unknown
  if state.testers.has((id, account)) { return :already_in }
  if state.comparison.has((id, account)) { return :in_comparison_group }
  if found.app_version < release.terms.min_app_version { return :app_too_old }

  // The other trial's testers can't have this feature, so a fair comparison group can't either.
  for feature in state.incompatible_with(id) {
    key = (ReleaseId { graph: id.graph, feature }, copy account)
    if state.testers.has(key) or state.comparison.has(key) { return :in_clashing_trial }
  }

  none
}

// The only way into an audience. The caller has to know that there's room, and no refusal.
pub fn admit(edit state: State, id: ReleaseId, account: Str, tester: Tester) {
  require refusal(state, id, account) is none
  require state.releases.get(id) is some(release) and state.audience_size(id) < release.goal.limit

  state.testers.insert((id, account), tester)
}
