// These lie on both sides of the edges of a group, of a window of groups and of a block.
const some_keys: List<Size> = [0, 1, 7, 8, 247, 248, 8183, 8184, 8192, 24_999]

type Pick = Int where 0 <= it < 10
type Few = Int where 0 <= it < 8
type Step = file(Few, Pick) | remove(Few) | search(Pick)
data Filed { item: Size, key: Size }

fn expect_first(edit buckets: Buckets, newest_first: [Filed], key: Size) {
  for from in [key.round_down(group_size), (key + 1).round_up(group_size)] {
    candidates = newest_first.filter(filed => filed.key >= from)
    expect buckets.first_from(from) == candidates.min_by(filed => filed.key)?.item
  }
}

test "it agrees with a list that's searched from end to end" (steps: List<Step>) {
  var buckets = Buckets(8, 25_000), newest_first = List<Filed>()
  for step in steps {
    match step {
      :file(item, pick) => {
        newest_first.retain(filed => filed.item != item)
        newest_first.insert(0, Filed { item, key: some_keys[pick] })
        buckets.file(item, some_keys[pick])
      }
      :remove(item) => {
        newest_first.retain(filed => filed.item != item)
        buckets.remove(item)
      }
      :search(pick) => expect_first(edit buckets, newest_first, some_keys[pick])
    }

    // A search drops hints, so these go to a copy, and leave the old hints for later steps.
    var searched = copy buckets
    for key in reverse some_keys { expect_first(edit searched, newest_first, key) }
  }
}

test "items can leave the middle and both ends of one key's list" {
  var buckets = Buckets(5, 64)
  for item in 0..5 { buckets.file(item, 63) }
  for (item, newest) in [(2, 4), (0, 4), (4, 3), (3, 1)] {
    buckets.remove(item)
    expect buckets.first_from(0) == newest
  }

  expect buckets.first_from(64) is none
  buckets.remove(1)
  expect buckets.first_from(0) is none
}
