// Made-up graphs, for rehearsing a release. People come in circles whose members mostly know each
// other, and some have a friend elsewhere.
import json { Json }
import random
import ./batches { Batch, NewAccount }
import ./graphs { max_accounts }
import ./state { Name }
import ./version { Version }

const smallest_circle = 5
const largest_circle = 15
const chance_of_friends_in_a_circle = 0.7
const chance_of_a_friend_elsewhere = 0.5

type AccountCount = Int where 1 <= it <= max_accounts
type Versions = List<Version> where not it.is_empty(), "can't be empty"

// The same recipe always makes the same graph.
pub data Recipe is Json {
  accounts: AccountCount,
  seed: Int = 0,
  app_versions: Versions = [Version { major: 1 }],  // Repeat one to make it more common.
}

fn id_of(number: Int) -> Name { "user-{number + 1}" }

pub fn Recipe.batch(self) -> Batch {
  var rng = random.new(@seed), batch = Batch {}
  for number in 0..@accounts {
    app_version = @app_versions[rng.below(@app_versions.size)]
    batch.accounts.push(NewAccount { id: id_of(number), app_version })
  }

  var start = 0
  while start < @accounts {
    end = min(start + smallest_circle + rng.below(largest_circle - smallest_circle + 1), @accounts)
    for one in start..end {
      for other in start..one {
        // Neighbors are always friends, so that a circle is all of one piece.
        if other == one - 1 or rng.chance(chance_of_friends_in_a_circle) {
          batch.friendships.push((id_of(one), id_of(other)))
        }
      }

      stranger = rng.below(@accounts)
      if rng.chance(chance_of_a_friend_elsewhere) and not (start <= stranger < end) {
        batch.friendships.push((id_of(one), id_of(stranger)))
      }
    }

    start = end
  }

  batch
}

test "a recipe makes the same graph each time, and another seed makes another" {
  recipe = Recipe { accounts: 50, seed: 1 }
  expect recipe.batch() == recipe.batch()
  expect recipe.batch() != Recipe { ..recipe, seed: 2 }.batch()
}

test "a made-up graph can be loaded" (extra_accounts: u8, seed: Int) {
  var saved = state.State {}
  graphs.create(edit saved, "g")
  batches.load(edit saved, "g", Recipe { accounts: Int(extra_accounts) + 1, seed }.batch())
  expect saved.accounts.size() == Int(extra_accounts) + 1
}
