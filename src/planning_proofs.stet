// Carries what's proved of numbered accounts, in clusters.stet, over to the stored ones. None of
// this runs.
part of planning

// It has each account once, with all of its friends and its true standing.
spec fn Survey.is_complete(self, state: State, id: ReleaseId) -> Bool {
  @ids.all_distinct(it => it)
    and @network.standings.size == @ids.size
    and (every one: u32, friend: Text {
      if one < @ids.size and are_friends(state, id.graph, @ids[one], friend) {
        any other: u32 {
          clusters.lists(@network.friends, one, other) and @ids.get(other) == friend
        }
      }
    })
    and every number in 0..@ids.size {
      (@network.standings[number] is :free) == may_join(state, id, @ids[number])
        and (not is_valid(state)
          or (@network.standings[number] is :inside) == holds(state, id, @ids[number]))
    }
}

// It has just the release's volunteers, earliest first.
spec fn Survey.has_volunteers(self, state: State, id: ReleaseId) -> Bool {
  (every number in @volunteers { number < @ids.size and is_volunteer(state, id, @ids[number]) })
    and (every account: Text {
      if is_volunteer(state, id, account) {
        any number in @volunteers { @ids.get(number) == account }
      }
    })
    and every later in 0..@volunteers.size, earlier in 0..later {
      place_of(state, id, @ids[@volunteers[earlier]])
        <= place_of(state, id, @ids[@volunteers[later]])
    }
}

spec fn place_of(state: State, id: ReleaseId, account: Text) -> Int {
  state.volunteers.row((id, account)) else 0
}

// `plan` has the same clusters as `found`, by id.
spec fn Survey.names(self, found: [List<u32>], plan: [Cluster]) -> Bool {
  found.size == plan.size and every at in 0..found.size { @names_one(found[at], plan[at]) }
}

spec fn Survey.names_one(self, numbers: [u32], accounts: [Text]) -> Bool {
  numbers.size == accounts.size
    and every at in 0..numbers.size { @ids.get(numbers[at]) == accounts[at] }
}

proof fn same_sizes(survey: Survey, found: [List<u32>], plan: [Cluster]) {
  require survey.names(found, plan)
  claim clusters.size_of(found) == plan.sum(cluster => cluster.size)

  if found.size > 0 {
    same_sizes(survey, found[..found.size - 1], plan[..plan.size - 1])
  }
}

proof fn same_members(
  survey: Survey,
  state: State,
  id: ReleaseId,
  found: [List<u32>],
  plan: [Cluster],
) {
  require is_valid(state) and survey.is_complete(state, id) and survey.names(found, plan)
  claim every number: u32 {
    if number < survey.ids.size {
      clusters.is_in(survey.network, found, number) == is_in(state, id, plan, survey.ids[number])
    }
  }
}

proof fn same_can_join(
  survey: Survey,
  state: State,
  id: ReleaseId,
  target: Int,
  found: [List<u32>],
  plan: [Cluster],
) {
  require is_valid(state) and friendships_go_both_ways(state)
  require survey.agrees_with(state, id)
    and survey.is_complete(state, id)
    and survey.names(found, plan)
  claim every number: u32 {
    if number < survey.ids.size {
      clusters.can_join(survey.network, found, target - state.testers.count_in(:under(id)), number)
        == can_join(state, id, target, plan, survey.ids[number])
    }
  }

  same_sizes(survey, found, plan)
  same_members(survey, state, id, found, plan)
}

proof fn earliest_is_the_same(
  survey: Survey,
  state: State,
  id: ReleaseId,
  target: Int,
  found: [List<u32>],
  plan: [Cluster],
  numbers: [u32],
  accounts: Cluster,
) {
  require is_valid(state) and friendships_go_both_ways(state)
  require survey.agrees_with(state, id)
    and survey.is_complete(state, id)
    and survey.has_volunteers(state, id)
  require survey.names(found, plan) and survey.names_one(numbers, accounts)
  require clusters.has_earliest(
    survey.network,
    survey.volunteers,
    found,
    target - state.testers.count_in(:under(id)),
    numbers,
  )
  claim has_earliest(state, id, target, plan, accounts)

  same_can_join(survey, state, id, target, found, plan)
  prove every account: Text {
    if is_earliest(state, id, target, plan, account) { accounts.has(account) }
  } by {
    spec at = survey.volunteers.find_where(number => survey.ids.get(number) == account) else 0
    prove at < survey.volunteers.size and survey.ids.get(survey.volunteers[at]) == account
    prove every i in 0..at {
      not can_join(state, id, target, plan, survey.ids[survey.volunteers[i]])
    }

    prove numbers.has(survey.volunteers[at])
  }
}
