// Each release's list of the accounts that have asked for its feature.
import error
import json { Json }
import ./admission { Refusal }
import ./state { ReleaseId, State }

// Adds an account at the end of the list, unless it's already listed. It needn't be eligible.
pub fn add(edit state: State, id: ReleaseId, account: Str) {
  _ = state.release(id)
  _ = state.account(id.graph, account)
  if state.opted_out.has((id.graph, account)) {
    fail error.conflict("{Refusal.opted_out.message}", code: "opted_out")
  }

  if state.volunteers.has((id, account)) { return }

  last = state.volunteers.all_by(it => it.place).under(id).reversed().limit(1).values().first()
  state.volunteers.insert((id, account), (last else 0) + 1)
}

pub fn remove(edit state: State, id: ReleaseId, account: Str) {
  if not state.volunteers.has((id, account)) { fail error.not_found("There's no such volunteer.") }
  state.volunteers.remove((id, account))
}

pub type Status =
  | already_in
  | in_comparison_group
  | app_too_old
  | in_clashing_trial
  | no_friend
  | waiting

pub Status is Json { already_in as "in" }

// Works out the statuses of one release's volunteers. They may have thousands of friends in common,
// so it remembers whether each friend is in the audience or eligible.
pub type Statuses { id: ReleaseId, can_be_company: Map<Text, Bool> = Map() }

pub fn Statuses.new(id: ReleaseId) -> Statuses { Statuses { id } }

pub fn Statuses.of(edit self, state: State, account: Str) -> Status {
  match refusal(state, @id, account) {
    some(:already_in) => :already_in
    some(:in_comparison_group) => :in_comparison_group
    some(:app_too_old) => :app_too_old
    some(:in_clashing_trial) => :in_clashing_trial
    some(:unknown | :opted_out) => panic("a volunteer is an account that hasn't opted out")
    none => if @has_company(state, account) { :waiting } else { :no_friend }
  }
}

fn Statuses.has_company(edit self, state: State, account: Str) -> Bool {
  state.friends_of(@id.graph, account).any(friend => {
    @can_be_company.get_or_insert_by(friend, () => {
      refusal(state, @id, friend) is none | some(:already_in)
    })
  })
}

fn refusal(state: State, id: ReleaseId, account: Str) -> Refusal? {
  admission.refusal(state, id, account, admission.clashes(state, id, account))
}
