test "the spellings of a path have one hash, wherever they differ" {
  (written, typed) = each(
    ("î", "I\u{302}"),
    ("Ç", "c\u{327}"),
    ("œ", "OE"),
    ("æ", "ae"),
    ("’", "'"),
    ("\u{a0}", " "),
    ("\u{2011}", "-"),
    ("“", "\""),
  )

  for size in [0, 30, 61, 62, 63, 64, 125, 126, 127, 128, 200] {
    for at in 0..=size {
      expect of_path("x".repeat(at) + written + "z".repeat(size - at))
        == of_path("X".repeat(at) + typed + "Z".repeat(size - at))
    }
  }
}

test "each steady byte changes the hash, and so does its place" {
  for size in [1, 8, 63, 64, 65, 127, 128, 129, max_path_size] {
    var hashes = Set.of([of_path("x".repeat(size))])
    for at in 0..size {
      expect hashes.add(of_path("x".repeat(at) + "1" + "x".repeat(size - at - 1)))
    }
  }
}
