// Finds tightly connected clusters in a graph whose accounts are numbered from 0.
//
// A cluster starts from one account, and takes in whichever friend has the largest share of their
// friendships in it. It stops when it's full, or when any further friend would make it leakier.

// `inside` accounts are in the group that the clusters will join, such as a release's audience.
pub type Standing = free | inside | barred

// `friends` has a list for each account, and each friendship is in two of them.
pub data Network { friends: List<List<u32>>, standings: List<Standing> }
  where friends.size == standings.size

// Returns new clusters of free accounts, which together have at most `room` accounts. Each is
// connected, and has only one account if that account has a friend inside or in an earlier cluster.
//
// Clusters start from the accounts with the largest share of their friends inside, which completes
// a circle that an earlier call had no room for. Ties go by the order of `starts`.
pub fn grow(network: Network, starts: [u32], room: Int, cluster_size: Int) -> List<List<u32>> {
  var standings = copy network.standings, clusters = List<List<u32>>(), room_left = room
  for start in by_share_inside(network, starts) {
    if room_left <= 0 { break }
    if standings[start] is not :free { continue }

    cluster = grow_one(network.friends, standings, start, min(cluster_size, room_left))
    if cluster.size == 1 and friends_inside(network.friends[start], standings) == 0 { continue }

    for account in cluster { standings[account] = :inside }
    room_left -= cluster.size
    clusters.push(cluster)
  }

  clusters
}

fn by_share_inside(network: Network, accounts: [u32]) -> List<u32> {
  shares = network.friends.map(friends => {
    share(friends_inside(friends, network.standings), friends.size)
  })

  accounts.sorted_by(account => -shares[account])
}

fn friends_inside(friends: [u32], standings: [Standing]) -> Int {
  friends.count(friend => standings[friend] is :inside)
}

// In millionths. Someone with no friends has no share.
fn share(part: Int, whole: Int) -> Int {
  if whole == 0 { 0 } else { part * 1_000_000 / whole }
}

// A free account that has a friend in the cluster. `links` counts those friends. `mutual` counts
// the friends that it shares with the cluster's first account, if those two are friends. Without
// that, the first choices couldn't tell a close friend from a distant one.
data Candidate { links: Int = 0, mutual: Int = 0, has_joined: Bool = false }

data Offer { pull: Int, account: u32 }

fn is_stronger(one: Offer, other: Offer) -> Bool {
  (one.pull, other.account) > (other.pull, one.account)
}

fn grow_one(friends: [List<u32>], standings: [Standing], start: u32, max_size: Int) -> List<u32> {
  var cluster: List<u32> = [start]
  if max_size == 1 { return cluster }

  var candidates = first_candidates(friends, standings, start), offers = Heap<Offer>()
  var newest = start

  // Of the members' friendships, counted from each member's end, how many stay in the cluster.
  var ends = friends[start].size, ends_inside = 0
  while cluster.size < max_size {
    candidates.get_or_insert(newest, Candidate {}).has_joined = true
    for friend in friends[newest] {
      if standings[friend] is not :free { continue }
      edit candidate = candidates.get_or_insert(friend, Candidate {})
      candidate.links += 1
      pull = share(candidate.links + candidate.mutual, friends[friend].size)
      offers.push(Offer { pull, account: friend }, is_stronger)
    }

    // An account that's passed over is offered again when another of its friends joins.
    loop {
      account = offers.pop(is_stronger)?.account else return cluster
      Candidate { links, has_joined, .. } = candidates[account]
      keeps_it_tight = 2 * links * ends >= ends_inside * friends[account].size
      if has_joined or not keeps_it_tight { continue }

      cluster.push(account)
      ends += friends[account].size
      ends_inside += 2 * links
      newest = account
      break
    }
  }

  cluster
}

fn first_candidates(
  friends: [List<u32>],
  standings: [Standing],
  start: u32,
) -> Map<u32, Candidate> {
  circle = Set.of(friends[start])
  var candidates = Map<u32, Candidate>()
  for friend in friends[start] {
    if standings[friend] is not :free { continue }
    candidates[friend] = Candidate { mutual: friends[friend].count(other => circle.has(other)) }
  }

  candidates
}
