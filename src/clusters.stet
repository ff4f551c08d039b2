// Finds tightly connected clusters in a graph whose accounts are numbered from 0.
//
// A cluster starts from one account, and grows by one friend of a member at a time. Two measures
// decide who that is:
// - A friend's pull says who's tried first. It's their friends in the cluster, plus any mutual
//   friends of theirs and the first account's, as a share of all their friends.
// - The cluster's tightness says whether they're taken. It's the share of its members' friendships
//   that stay inside it. The rest leak out, and nobody joins who would make the cluster leakier.
//
// So a cluster stops when it's full, or when any further friend would make it leakier. That's
// usually at the edge of a circle of friends.
import ./circles { Circles }

// `inside` accounts are in the group that the clusters will join, such as a release's audience.
pub type Standing = free | inside | barred

// `friends` has a list for each account, and each friendship is in two of them.
pub data Network { friends: List<List<u32>>, standings: List<Standing> }
  where friends.size == standings.size

// Returns new clusters of free accounts, which together have at most `room` accounts. Each is
// connected, and has only one account if that account has a friend inside or in an earlier cluster.
//
// Clusters start from the `volunteers`, in turn. One pass is enough, since a volunteer who can't
// join when their turn comes can't join later either. The other clusters start from the accounts
// with the largest share of their friends inside, which completes a circle that an earlier call had
// no room for. Ties go by the order of `starts`.
pub fn grow(
  network: Network,
  volunteers: [u32],
  starts: [u32],
  room: Int,
  cluster_size: Int,
) -> List<List<u32>> {
  claim every at, cluster in result {
    every account in cluster { has_company(network, result[..=at], account) }
  }

  claim every cluster in result {
    every account in cluster { is_free(network, account) }
  }

  claim if cluster_size >= 2 {
    every at, cluster in result {
      has_earliest(network, volunteers, result[..at], room, cluster)
    }
  }

  claim if cluster_size >= 2 {
    every account in volunteers { not can_join(network, result, room, account) }
  }

  var circles = Circles.of(network.friends)
  var standings = copy network.standings, clusters = List<List<u32>>(), room_left = room
  order = volunteers + by_share_inside(network, starts)
  for turn, start in order {
    invariant every account: u32 {
      if standings.get(account) is some(:inside) { is_in(network, clusters, account) }
    }

    invariant room_left == room - size_of(clusters)
    invariant every account: u32 {
      standings.get(account)
        == if is_in(network, clusters, account) {
          some(:inside)
        } else {
          network.standings.get(account)
        }
    }

    invariant every cluster in clusters {
      every account in cluster { is_free(network, account) }
    }

    invariant if cluster_size >= 2 {
      every i in 0..turn { not can_join(network, clusters, room, order[i]) }
    }

    if room_left <= 0 { break }
    if standings[start] is not :free { continue }

    cluster =
      grow_one(network.friends, edit circles, standings, start, min(cluster_size, room_left))
    if cluster.size == 1 and friends_inside(network.friends[start], standings) == 0 { continue }

    // The first account knows the second, or else someone inside. The rest know an earlier one.
    spec grown = clusters + [cluster]
    prove has_company(network, grown, start) by {
      if cluster.size > 1 {
        prove lists(network.friends, start, cluster[1]) and is_in(network, grown, cluster[1])
      } else {
        spec at =
          network.friends[start].find_where(friend => standings.get(friend) is some(:inside)) else 0
        prove lists(network.friends, start, network.friends[start][at])
      }
    }

    prove every account in cluster { is_in(network, grown, account) }
    prove every account in cluster { has_company(network, grown, account) }
    prove if cluster_size >= 2 { can_join(network, clusters, room, start) }
    prove if cluster_size >= 2 { has_earliest(network, volunteers, clusters, room, cluster) }
    prove size_of(grown) == size_of(clusters) + cluster.size
    prove every account: u32 {
      is_in(network, grown, account) == (is_in(network, clusters, account) or cluster.has(account))
    }

    prove every account: u32 {
      if can_join(network, grown, room, account) { can_join(network, clusters, room, account) }
    }

    spec earlier = standings
    for done, account in cluster {
      invariant every other: u32 {
        standings.get(other)
          == if cluster[..done].has(other) { some(:inside) } else { earlier.get(other) }
      }

      standings[account] = :inside
    }

    room_left -= cluster.size
    clusters.push(cluster)
  }

  clusters
}

pub spec fn lists(friends: [List<u32>], one: u32, other: u32) -> Bool {
  friends.get(one) is some(listed) and listed.has(other)
}

pub spec fn is_in(network: Network, clusters: [List<u32>], account: u32) -> Bool {
  network.standings.get(account) is some(:inside)
    or any cluster in clusters { cluster.has(account) }
}

// Whether an account has a friend who's inside, or in one of these clusters.
pub spec fn has_company(network: Network, clusters: [List<u32>], account: u32) -> Bool {
  any friend: u32 {
    (lists(network.friends, account, friend) or lists(network.friends, friend, account))
      and is_in(network, clusters, friend)
  }
}

pub spec fn is_free(network: Network, account: u32) -> Bool {
  network.standings.get(account) is some(:free)
}

pub spec fn size_of(clusters: [List<u32>]) -> Int { clusters.sum(cluster => cluster.size) }

// Whether an account could start the next cluster after these, which have used up some of `room`.
pub spec fn can_join(network: Network, clusters: [List<u32>], room: Int, account: u32) -> Bool {
  room_left = room - size_of(clusters)
  room_left >= 1
    and is_free(network, account)
    and not is_in(network, clusters, account)
    and any friend: u32 {
      friend != account
        and lists(network.friends, account, friend)
        and (is_in(network, clusters, friend) or (room_left >= 2 and is_free(network, friend)))
    }
}

// Whether a cluster has the earliest volunteer who could join after the `older` ones, if any could.
pub spec fn has_earliest(
  network: Network,
  volunteers: [u32],
  older: [List<u32>],
  room: Int,
  cluster: [u32],
) -> Bool {
  every at, account in volunteers {
    if can_join(network, older, room, account)
        and every i in 0..at { not can_join(network, older, room, volunteers[i]) } {
      cluster.has(account)
    }
  }
}

// How many free accounts have a free friend.
pub fn count_free_with_friend(network: Network) -> Int {
  var count = 0
  for account, friends in network.friends {
    if network.standings[account] is not :free { continue }
    if friends.any(friend => network.standings[friend] is :free) { count += 1 }
  }

  count
}

fn by_share_inside(network: Network, accounts: [u32]) -> List<u32> {
  shares = network.friends.map(friends => {
    share(friends_inside(friends, network.standings), friends.size)
  })

  accounts.sorted_by(account => -shares[account])
}

fn friends_inside(friends: [u32], standings: [Standing]) -> Int {
  friends.count(friend => standings[friend] is :inside)
}

// In millionths. Someone with no friends has no share.
fn share(part: Int, whole: Int) -> Int {
  if whole == 0 { 0 } else { part * 1_000_000 / whole }
}

// A free account that has a friend in the cluster. `links` counts those friends. `mutual` counts
// the friends that it shares with the cluster's first account, if those two are friends.
data Candidate { links: Int = 0, mutual: Int = 0, has_joined: Bool = false }

// At first every candidate has just one link, so only `mutual` tells a close friend from a distant
// one. A mutual friend who has joined counts in both, so a pull can be more than the whole.
fn Candidate.pull(self, friend_count: Int) -> Int { share(@links + @mutual, friend_count) }

// A friendship has an end at each of its accounts. The members have `ends` of those between them,
// and `ends_inside` are of friendships with another member. Tightness is ends_inside / ends.
//
// An account that joins adds `friend_count` ends, and brings both ends of each of its `links`
// inside. So what it adds has a tightness of 2 * links / friend_count, and the whole gets no
// leakier just when that's at least the tightness so far. Multiplying out leaves no division to
// round.
fn keeps_it_tight(ends: Int, ends_inside: Int, links: Int, friend_count: Int) -> Bool {
  // The tightness after it joins is at least the tightness before.
  claim result == ((ends_inside + 2 * links) * ends >= ends_inside * (ends + friend_count))

  2 * links * ends >= ends_inside * friend_count
}

data Offer { pull: Int, account: u32 }

// Between equal pulls, the lower number wins.
fn is_stronger(one: Offer, other: Offer) -> Bool {
  (one.pull, other.account) > (other.pull, one.account)
}

spec fn is_known_to(friends: [List<u32>], members: [u32], account: u32) -> Bool {
  any member in members { lists(friends, member, account) }
}

// Each account after the first is a friend of an earlier one.
spec fn is_connected(friends: [List<u32>], cluster: [u32]) -> Bool {
  every at in 1..cluster.size { is_known_to(friends, cluster[..at], cluster[at]) }
}

spec fn has_free_friend(friends: [List<u32>], standings: [Standing], account: u32) -> Bool {
  any friend: u32 {
    friend != account and lists(friends, account, friend) and standings.get(friend) is some(:free)
  }
}

// Grows a cluster from `start`. Each round offers the newest member's free friends, with their new
// pulls, and takes the strongest offer that keeps the cluster tight. A lone account has no end
// inside, so its strongest offer always does.
fn grow_one(
  friends: [List<u32>],
  edit circles: Circles,
  standings: [Standing],
  start: u32,
  max_size: Int,
) -> List<u32> {
  claim result.first() == start and is_connected(friends, result)
  claim result.size <= max(max_size, 1)
  claim every i in 1..result.size {
    result[i] != start and standings.get(result[i]) is some(:free)
  }

  claim if max_size >= 2 and has_free_friend(friends, standings, start) { result.size >= 2 }

  var cluster: List<u32> = [start]
  if max_size == 1 { return cluster }

  var candidates = first_candidates(friends, edit circles, standings, start), offers = Heap<Offer>()
  var newest = start

  // The cluster's tightness, as `keeps_it_tight` counts it.
  var ends = friends[start].size, ends_inside = 0
  while cluster.size < max_size {
    invariant cluster.first() == start and is_connected(friends, cluster) and cluster.has(newest)
    invariant every offer in offers.items() { is_known_to(friends, cluster, offer.account) }
    invariant every offer in offers.items() { standings.get(offer.account) is some(:free) }
    invariant cluster.size <= max(max_size, 1)
    invariant every i in 1..cluster.size {
      cluster[i] != start and standings.get(cluster[i]) is some(:free)
    }

    invariant newest == start or candidates.get(start)?.has_joined == true
    invariant cluster.size > 1
      or (newest == start and ends_inside == 0 and ends >= 0 and is_fresh(candidates, start))

    candidates.get_or_insert(newest, Candidate {}).has_joined = true
    for at, friend in friends[newest] {
      invariant every offer in offers.items() { is_known_to(friends, cluster, offer.account) }
      invariant every offer in offers.items() { standings.get(offer.account) is some(:free) }
      invariant candidates.get(start)?.has_joined == true
      invariant cluster.size > 1 or is_fresh(candidates, start)
      invariant every other in friends[newest][..at] {
        if standings.get(other) is some(:free) {
          any offer in offers.items() { offer.account == other }
        }
      }

      if standings[friend] is not :free { continue }
      edit candidate = candidates.get_or_insert(friend, Candidate {})
      candidate.links += 1
      pull = candidate.pull(friends[friend].size)
      offers.push(Offer { pull, account: friend }, is_stronger)
    }

    // An account that's passed over is offered again when another of its friends joins.
    loop {
      invariant every offer in offers.items() { is_known_to(friends, cluster, offer.account) }
      invariant every offer in offers.items() { standings.get(offer.account) is some(:free) }
      invariant if cluster.size == 1 and has_free_friend(friends, standings, start) {
        any offer in offers.items() { offer.account != start }
      }

      account = offers.pop(is_stronger)?.account else return cluster
      Candidate { links, has_joined, .. } = candidates[account]
      if has_joined or not keeps_it_tight(ends, ends_inside, links, friends[account].size) {
        continue
      }

      cluster.push(account)
      ends += friends[account].size
      ends_inside += 2 * links
      newest = account
      break
    }
  }

  cluster
}

// Nobody but the first account has joined yet.
spec fn is_fresh(candidates: Map<u32, Candidate>, start: u32) -> Bool {
  every account, candidate in candidates {
    candidate.links >= 0 and (account == start or not candidate.has_joined)
  }
}

fn first_candidates(
  friends: [List<u32>],
  edit circles: Circles,
  standings: [Standing],
  start: u32,
) -> Map<u32, Candidate> {
  claim is_fresh(result, start)

  var candidates = Map<u32, Candidate>()
  free = friends[start].filter(friend => standings[friend] is :free)
  for at, mutual in circles.count_shared(start, free) {
    candidates[free[at]] = Candidate { mutual }
  }

  candidates
}
