// These lie on both sides of the edges of a word of keys, and of a word of groups.
const some_keys: List<Size> = [0, 1, 63, 64, 130, 4095, 4096, 8999]

type Few = Int where 0 <= it < 8
type Step = file(Few, Few) | remove(Few)
data Filed { item: Size, key: Size }

test "it agrees with a list that's searched from end to end" (steps: List<Step>) {
  var buckets = Buckets(8, 9000), newest_first = List<Filed>()
  for step in steps {
    item = match step {
      :file(item, _) | :remove(item) => item
    }

    if newest_first.find_where(filed => filed.item == item) is some(at) { newest_first.remove(at) }

    if step is :file(_, pick) {
      newest_first.insert(0, Filed { item, key: some_keys[pick] })
      buckets.file(item, some_keys[pick])
    } else {
      buckets.remove(item)
    }

    for key in some_keys.flat_map(key => [key, key + 1]) {
      candidates = newest_first.filter(filed => filed.key >= key)
      expect buckets.first_from(key) == candidates.min_by(filed => filed.key)?.item
    }
  }
}

test "items can leave the middle and both ends of one key's list" {
  var buckets = Buckets(5, 64)
  for item in 0..5 { buckets.file(item, 63) }
  for (item, newest) in [(2, 4), (0, 4), (4, 3), (3, 1)] {
    buckets.remove(item)
    expect buckets.first_from(0) == newest
  }

  expect buckets.first_from(64) is none
  buckets.remove(1)
  expect buckets.first_from(0) is none
}
