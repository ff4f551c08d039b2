// The only way out of an audience, apart from opting out.
import ./guarantees { holds, newest_leave_first, removes_only_excess, size_up_to }
import ./state { ClusterMember, ReleaseId, State }

// Withdraws whole clusters, newest first, until the audience is within the target.
pub fn reduce_to(edit state: State, id: ReleaseId, target: Size) {
  claim state.testers.count_in(:under(id)) <= target
  claim newest_leave_first(old state, state)
  claim removes_only_excess(old state, state, id, target)
  claim only_removes_from(old state, state, id, target)

  queue = newest_first(state, id)
  for at, ClusterMember { account, cluster } in queue {
    invariant only_removes_from(old state, state, id, target)
    invariant state.testers.count_in(:under(id)) == queue.size - at
    invariant every i in 0..queue.size { holds(state, id, queue[i].account) == (i >= at) }
    invariant every i in 0..at { size_up_to(old state, id, queue[i].cluster) > target }

    starts_a_cluster = at == 0 or queue[at - 1].cluster != cluster
    if starts_a_cluster and queue.size - at <= target { return }

    prove queue[at..].count(tester => tester.cluster <= cluster) == queue.size - at
    prove queue.count(tester => tester.cluster <= cluster) >= queue.size - at
    state.testers.remove((id, account))
  }
}

// No tester is added or edited, and none is removed unless this release was over the target.
spec fn only_removes_from(before: State, after: State, id: ReleaseId, target: Int) -> Bool {
  (every other: ReleaseId {
    after.testers.count_in(:under(other)) <= before.testers.count_in(:under(other))
  })
    and every other: ReleaseId, account: Text {
      after.testers.row((other, account)) == before.testers.row((other, account))
        or (other == id
          and not holds(after, id, account)
          and before.testers.count_in(:under(id)) > target)
    }
}

fn newest_first(state: State, id: ReleaseId) -> List<ClusterMember> {
  claim every i in 0..result.size {
    state.testers.row((id, result[i].account))?.cluster == result[i].cluster
  }

  claim every account: Text {
    if holds(state, id, account) {
      any i in 0..result.size { result[i].account == account }
    }
  }

  claim every i in 0..result.size, j in 0..i { result[j].cluster >= result[i].cluster }
  claim result.all_distinct(tester => tester.account)
  claim result.size == state.testers.count_in(:under(id))
  claim every cluster: Int {
    result.count(tester => tester.cluster <= cluster) == size_up_to(state, id, cluster)
  }

  testers = state.testers.all()
    .under(id)
    .to_list()
    .map(((key, tester)) => ClusterMember { account: key.1, cluster: tester.cluster })
  prove testers.all_distinct(tester => tester.account)
  testers.sorted_by(tester => -tester.cluster)
}
