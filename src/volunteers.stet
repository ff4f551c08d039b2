// Each release's list of the accounts that have asked for its feature.
import error
import json { Json }
import ./admission { Refusal }
import ./guarantees { has_opted_out, is_account, is_valid, is_volunteer, only_lists }
import ./state { ReleaseId, State }

// Adds an account at the end of the list, unless it's already listed. It needn't be eligible.
pub fn add(edit state: State, id: ReleaseId, account: Str) {
  claim if is_valid(old state) { is_valid(state) }
  claim only_lists(old state, state, id, account)
  claim succeeds
    == ((old state).releases.row(id) is not none
      and is_account(old state, id.graph, account)
      and not has_opted_out(old state, id.graph, account))
  claim if is_volunteer(old state, id, account) { identical(state, old state) }
  claim if succeeds and not is_volunteer(old state, id, account) {
    state.volunteers.row((id, account)) is some(place) and every other: Text {
      if (old state).volunteers.row((id, other)) is some(earlier) { earlier < place }
    }
  }

  _ = state.release(id)
  _ = state.account(id.graph, account)
  if state.opted_out.has((id.graph, account)) {
    fail error.conflict("{Refusal.opted_out.message}", code: "opted_out")
  }

  if state.volunteers.has((id, account)) { return }

  state.volunteers.insert((id, account), last_place(state, id) + 1)
}

fn last_place(state: State, id: ReleaseId) -> Int {
  claim every account: Text {
    if state.volunteers.row((id, account)) is some(place) { place <= result }
  }

  rows = state.volunteers.all_by(it => it.place).under(id).reversed().limit(1).to_list()
  rows.first()?.1 else 0
}

pub fn remove(edit state: State, id: ReleaseId, account: Str) {
  claim if is_valid(old state) { is_valid(state) }
  claim only_lists(old state, state, id, account)
  claim succeeds == is_volunteer(old state, id, account)
  claim not is_volunteer(state, id, account)

  if not state.volunteers.has((id, account)) { fail error.not_found("There's no such volunteer.") }
  state.volunteers.remove((id, account))
}

pub type Status =
  | already_in
  | in_comparison_group
  | app_too_old
  | in_clashing_trial
  | no_friend
  | waiting

pub Status is Json { already_in as "in" }

// Works out the statuses of one release's volunteers. They may have thousands of friends in common,
// so it remembers whether each friend is in the audience or eligible.
pub type Statuses { id: ReleaseId, can_be_company: Map<Text, Bool> = Map() }

pub fn Statuses.new(id: ReleaseId) -> Statuses { Statuses { id } }

pub fn Statuses.of(edit self, state: State, account: Str) -> Status {
  match refusal(state, @id, account) {
    some(:already_in) => :already_in
    some(:in_comparison_group) => :in_comparison_group
    some(:app_too_old) => :app_too_old
    some(:in_clashing_trial) => :in_clashing_trial
    some(:unknown | :opted_out) => panic("a volunteer is an account that hasn't opted out")
    none => if @has_company(state, account) { :waiting } else { :no_friend }
  }
}

fn Statuses.has_company(edit self, state: State, account: Str) -> Bool {
  state.friends_of(@id.graph, account).any(friend => {
    @can_be_company.get_or_insert_by(friend, () => {
      refusal(state, @id, friend) is none | some(:already_in)
    })
  })
}

fn refusal(state: State, id: ReleaseId, account: Str) -> Refusal? {
  admission.refusal(state, id, account, admission.is_in_incompatible_trial(state, id, account))
}
