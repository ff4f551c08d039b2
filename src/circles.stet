// Counts the friends that accounts share. A release may ask that for each of a million friendships,
// so no count goes through a popular account's list of friends. Popular friends are counted as
// bits, and the others through their own short lists.
import bitset { BitSet }

// A million friendships allow for 5,000 popular accounts, so a set of them takes 625 bytes at most.
const popular_from = 400

fn is_popular(friends: [u32]) -> Bool { friends.size >= popular_from }

pub type Circles {
  friends: [List<u32>],
  popular_friends: List<BitSet>,  // These number just the popular accounts, which keeps them short.
  tally: List<Int>,               // This is only kept so that each count needn't make its own.
}

// `friends` has a list for each account, and each friendship is once in each of two lists.
pub fn Circles.of(friends: [List<u32>]) -> Circles {
  var popular_friends = List.filled(friends.size, BitSet.new()), number = 0
  for listed in friends {
    if not is_popular(listed) { continue }
    for friend in listed { popular_friends[friend].add(number) }
    number += 1
  }

  Circles { friends, popular_friends, tally: List.filled(friends.size, 0) }
}

// How many friends an account shares with each of the `others`.
pub fn Circles.count_shared(edit self, account: u32, others: [u32]) -> List<Int> {
  for other in others { @tally[other] = 0 }
  for friend in @friends[account] {
    if is_popular(@friends[friend]) { continue }
    for other in @friends[friend] { @tally[other] += 1 }
  }

  others.map(
    other => @tally[other] + @popular_friends[account].count_shared(@popular_friends[other])
  )
}
