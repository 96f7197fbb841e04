test "each byte changes the hash" {
  for size in 1..270 {
    bytes = List.filled(size, u8('a'))
    var names = Set.of([of_name(bytes)]), paths = Set.of([of_path(bytes)])
    for at in 0..size {
      var other = copy bytes
      other[at] = 'b'
      expect names.add(of_name(other)) and paths.add(of_path(other))
    }
  }
}
