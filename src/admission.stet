// Who may be brought into a release.
import ./state { ReleaseId, State }

pub type Refusal = unknown | in_comparison_group | app_too_old

// Returns why an account can't join a release, or none if it can.
pub fn refusal(state: State, id: ReleaseId, account: Str) -> Refusal? {
  release = state.releases.get(id) else return :unknown
  found = state.accounts.get((id.graph, account)) else return :unknown
  if state.comparison.has((id, account)) { return :in_comparison_group }
  if found.app_version < release.terms.min_app_version { return :app_too_old }
  none
}
