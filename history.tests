fn file_named(english: Str, french: Str) -> Fields {
  require english.size <= spelling.max_name_size, french.size <= spelling.max_name_size

  Fields { serial: 1, node: :unwritten_file, names: [english, french] }
}

fn with_one_file() -> History {
  var history = History.new()
  history.note_creation()
  history
}

test "nothing is stored for a creation, and no stay for a name that's only respelled" {
  var history = with_one_file()
  expect history.stays.is_empty() and history.arrivals.is_empty()
  history.note_change(root, file_named("Summer", "Été"), root, file_named("SUMMER", "e\u{301}té"))
  expect history.stays.is_empty()
}

test "a change is only stored for the language whose path it changes" {
  var history = with_one_file()
  history.note_change(root, file_named("Summer", ""), root, file_named("Summer", "Été"))
  expect history.stays.keys() == [spot_of(:french, root, "Summer")]
  expect history.arrival_times(1) == [1, 2]
}

test "forgetting leaves nothing stored" {
  var history = with_one_file()
  history.note_change(root, file_named("Summer", ""), root, file_named("Fall", ""))
  history.forget()
  expect history.stays.is_empty() and history.arrivals.is_empty()
}
