import random

fn network_of(size: Size, pairs: [(Int, Int)]) -> Network {
  var friends = List.filled(size, List<u32>())
  for (one, other) in pairs {
    if one == other { continue }
    friends[one].push_unique(u32(other))
    friends[other].push_unique(u32(one))
  }

  Network { friends, standings: List.filled(size, Standing.free) }
}

fn everyone(network: Network) -> List<u32> { List.filled_by(network.friends.size, n => u32(n)) }

// Circles of six, in which everyone knows everyone. Each circle's last knows the next one's first.
fn ring_of_circles(count: Size) -> Network {
  var pairs = List<(Int, Int)>()
  for one in 0..6 * count {
    for other in one - one % 6..one { pairs.push((one, other)) }
    if one % 6 == 5 { pairs.push((one, (one + 1) % (6 * count))) }
  }

  network_of(6 * count, pairs)
}

test "clusters follow circles of friends, wherever they start" (seed: Int) {
  network = ring_of_circles(5)
  var starts = everyone(network), rng = random.new(seed)
  rng.shuffle(edit starts)
  found = grow(network, [], starts, room: 30, cluster_size: 20)
  expect found.size == 5
  expect found.all(cluster => cluster.size == 6 and cluster.all(n => n / 6 == cluster[0] / 6))
}

test "a circle that was cut short is completed first" {
  var network = ring_of_circles(5)
  for account in 12..15 { network.standings[account] = :inside }
  found = grow(network, [], everyone(network), room: 3, cluster_size: 20)
  expect found.map(cluster => cluster.sorted()) == [[15, 16, 17]]
}

test "a popular account's friends can all follow it in, and someone with no friends can't" {
  network = network_of(7, [(0, 1), (0, 2), (0, 3), (0, 4), (0, 5)])
  found = grow(network, [], everyone(network), room: 7, cluster_size: 3)
  expect found == [[0, 1, 2], [3], [4], [5]]
}

test "volunteers start clusters in turn, even ahead of a circle that was cut short" {
  var network = ring_of_circles(5)
  for account in 12..15 { network.standings[account] = :inside }
  network.standings[7] = :barred
  found = grow(network, [13, 7, 26, 27, 2], everyone(network), room: 15, cluster_size: 20)
  expect found.map(cluster => (cluster[0], cluster.size)) == [(26, 6), (2, 6), (15, 3)]
}

// Most friendships are among a few accounts, so the numbers of friends range from none to hundreds.
fn uneven_network(seed: Int, size: Size) -> Network {
  var rng = random.new(seed)
  pairs = List.filled_by(4 * size, _ => {
    (rng.below(1 + rng.below(1 + rng.below(size))), rng.below(1 + rng.below(1 + size / 8)))
  })

  network_of(size, pairs)
}

// A checksum of who's picked, and in what order. Work on speed mustn't change it.
fn picks(size: Size, cluster_size: Int) -> Int {
  network = uneven_network(1, size)
  var starts = everyone(network), rng = random.new(2)
  rng.shuffle(edit starts)
  var sum = 0
  for cluster in grow(network, [5, 0, 9, 3], starts, size, cluster_size) {
    for account in cluster {
      sum = (sum * 31 + Int(account) + cluster.size) % 1_000_000_007
    }
  }

  sum
}

test "among popular and little-known accounts, the same ones are picked as ever" {
  expect [picks(100, 2), picks(3_000, 2), picks(3_000, 20), picks(20_000, 5)]
    == [902_195_544, 570_992_198, 447_881_556, 69_572_169]
}

test "an empty graph has no clusters" { expect grow(network_of(0, []), [], [], 5, 5).is_empty() }

type Account = Int where 0 <= it < 10
type Room = Int where 0 <= it <= 12
type MaxSize = Int where 2 <= it <= 6

test "clusters are connected, free and within their sizes, and leave no room that they could use" (
  pairs: List<(Account, Account)>,
  taken: List<(Account, Standing)>,
  volunteers: List<Account>,
  room: Room,
  max_size: MaxSize,
) {
  var network = network_of(10, pairs.map(((one, other)) => (Int(one), Int(other))))
  for (account, standing) in taken { network.standings[account] = standing }

  var standings = copy network.standings, room_left: Int = room
  for cluster in grow(network, volunteers.map(n => u32(n)), everyone(network), room, max_size) {
    earliest = volunteers.first_where(account => {
      standings[account] is :free and network.friends[account].any(friend => {
        standings[friend] is :inside or (room_left >= 2 and standings[friend] is :free)
      })
    })

    if earliest is some(account) { expect cluster[0] == account }
    expect 1 <= cluster.size <= max_size
    expect cluster.size > 1 or network.friends[cluster[0]].any(n => standings[n] is :inside)
    for at, account in cluster {
      expect standings[account] is :free
      expect at == 0 or cluster[..at].any(earlier => network.friends[account].has(earlier))
      standings[account] = :inside
      room_left -= 1
    }
  }

  expect room_left >= 0
  for account, friends in network.friends {
    if standings[account] is not :free { continue }
    expect room_left < 1 or not friends.any(friend => standings[friend] is :inside)
    expect room_left < 2 or not friends.any(friend => standings[friend] is :free)
  }
}
