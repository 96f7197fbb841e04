test "a number is reused once its item is removed" {
  var pool = Pool<Text>.new()
  for name in ["a", "b", "c"] { pool.add(name) }
  pool.remove(1)
  expect pool.next_number() == 1
  pool.add("d")
  expect pool.next_number() == 3
  expect pool.at(0) == "a" and pool.at(1) == "d" and pool.at(2) == "c"
}
