fn file_named(english: Str, french: Str) -> Fields {
  require english.size <= spelling.max_name_size, french.size <= spelling.max_name_size

  Fields { serial: 1, node: :unwritten_file, names: [english, french] }
}

fn History.rename(edit self, before: Fields, after: Fields) {
  @note_change(root, before, root, after, proof_only(no_tree()))
}

fn with_one_file() -> History {
  var history = History.new(proof_only(no_tree()))
  history.note_creation(proof_only(root_filing()), proof_only(no_tree()))
  history
}

test "nothing is stored for a creation, and no stay for a name that's only respelled" {
  var history = with_one_file()
  expect history.stays.is_empty() and history.arrivals.is_empty()
  history.rename(file_named("Summer", "Été"), file_named("SUMMER", "e\u{301}té"))
  expect history.stays.is_empty()
}

test "a change is only stored for the language whose path it changes" {
  var history = with_one_file()
  history.rename(file_named("Summer", ""), file_named("Summer", "Été"))
  expect history.stays.keys() == [spot_of(:french, root, "Summer")]
  expect history.arrivals[1].times == [1, 2]
}

test "forgetting leaves nothing stored" {
  var history = with_one_file()
  history.rename(file_named("Summer", ""), file_named("Fall", ""))
  history.forget()
  expect history.stays.is_empty() and history.arrivals.is_empty()
}
