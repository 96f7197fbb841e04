type Search = found(Size) | absent | unsure

fn HashIndex.search(self, hash: u64, number: Size) -> Search {
  if @candidates(hash).has(number) { return :found(number) }
  if @is_sure_of(hash) { :absent } else { :unsure }
}

test "an index finds what it holds, and never denies what it was given" (
  items: List<(u64, Size, Bool)>,
) {
  var index = HashIndex.new(items.size / 4, items.map(item => item.1).max() else 0)
  for (hash, number, _) in items { index.add(hash, number) }
  for (hash, number, is_removed) in items {
    if is_removed { index.remove(hash, number) }
  }

  for (hash, number, is_removed) in items {
    if is_removed { continue }
    expect index.search(hash, number) == :found(number) or index.search(hash, number) == :unsure
    index.remove(hash, number)
  }

  expect index.size == 0
  for (hash, number, _) in items {
    is_count_stuck =
      items.count(item => index.bucket_for(item.0) == index.bucket_for(hash)) >= lanes + Int(many)
    expect index.search(hash, number) == if is_count_stuck { :unsure } else { :absent }
  }
}

test "a bucket holds numbers of any width side by side" {
  largest = (1 << each(8, 24, 25, 32, 40, 48, 56)) - 1
  var index = HashIndex.new(0, largest)
  for i in 0..lanes { index.add(u64(i), largest - i) }
  for i in 0..lanes {
    expect index.search(u64(i), largest - i) == :found(largest - i)
  }

  expect index.search(1, 0) == :absent
}

test "a full bucket is unsure, for as long as anything is left out of it" {
  count = each(lanes + 1, 1000)
  var index = HashIndex.new(count, count)
  for number in 0..count { index.add(7, number) }
  for number in 0..count - 1 { index.remove(7, number) }
  expect index.search(7, count - 1) == :unsure
}

test "an index has no room for a number that's too wide" {
  index = HashIndex.new(5, 100)
  expect index.has_room_for((1 << 24) - 1) and not index.has_room_for(1 << 24)
}
