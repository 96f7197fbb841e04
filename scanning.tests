test "a difference between two names or paths is noticed wherever it is" {
  for size in 0..270 {
    bytes = List.filled(size, u8('a'))
    expect is_same_name(bytes, bytes) and is_same_path(bytes, bytes)
    expect not is_same_name(bytes, bytes + ['a']) and not is_same_path(bytes + ['a'], bytes)
    for at in 0..size {
      var other = copy bytes
      other[at] = 'A'
      expect not is_same_name(bytes, other) and not is_same_path(bytes, other)
    }
  }
}

test "the last slash is found wherever it is" {
  for size in 0..140 {
    expect last_slash("a".repeat(size)) is none
    for at in 0..=size {
      expect last_slash("{"/".repeat(at + 1)}{"a".repeat(size - at)}") == at
    }
  }
}

test "a doubled slash is found wherever it is" {
  for size in 0..170 {
    expect not has_double_slash("/a".repeat(size)[..size])
    for at in 0..=size {
      expect has_double_slash("{"a".repeat(at)}//{"a".repeat(size - at)}")
    }
  }
}
