// An empty name is a missing translation.
fn Directory.add_names(edit self, english: Str, french: Str) {
  @add(Fields { node: :unwritten_file, names: [english, french] })
}

fn Directory.names(self, language: Language) -> Text {
  @offsets(language).map(offset => "{@record(offset).name(language)}").join(" ")
}

fn animals() -> Directory {
  var directory = Directory.new()
  for (english, french) in [
    ("beaver", "castor"),
    ("moose", "orignal"),
    ("loon", ""),
    ("", "aigle"),
  ] {
    directory.add_names(english, french)
  }

  directory
}

test "both tables lead to the same record" {
  directory = animals()
  expect directory.find(:english, "moose") is some(offset)
    and directory.find(:french, "orignal") == offset
  expect directory.find(:french, "moose") is none
}

test "each language has its own order, with fallbacks in their places" {
  expect animals().names(:english) == "aigle beaver loon moose"
  expect animals().names(:french) == "aigle castor loon orignal"
}

test "a clash in either language is refused, counting fallbacks" {
  var directory = animals()
  expect directory.add_names("beaver", "ours") fails Clash { language: :english, name: "beaver" }
  expect directory.add_names("bear", "castor") fails Clash { language: :french, name: "castor" }
  expect directory.add_names("castor", "") fails Clash { language: :french, name: "castor" }
  expect directory.add_names("diver", "loon") fails Clash { language: :french, name: "loon" }
  expect directory.add_names("aigle", "buse") fails Clash { language: :english, name: "aigle" }
  expect directory.records == animals().records
}

test "one entry's French name may be another's English name" {
  var directory = Directory.new()
  directory.add_names("bread", "pain")
  directory.add_names("pain", "douleur")
  expect directory.find(:english, "pain") != directory.find(:french, "pain")
}

test "removing an entry frees both of its names" {
  var directory = animals()
  directory.remove(try directory.find(:french, "castor"))
  expect directory.names(:english) == "aigle loon moose"
  expect directory.names(:french) == "aigle loon orignal"
  expect directory.add_names("castor", "beaver") succeeds
}

test "a steady turnover of entries needs no more room" {
  var directory = animals()
  live = directory.records.size()
  for i in 0..200 {
    directory.add_names("guest {i}", "visiteur {i}")
    directory.remove(try directory.find(:english, "guest {i}"))
    expect directory.records.size() <= 2 * live
    expect directory.names(:english) == "aigle beaver loon moose"
    expect directory.names(:french) == "aigle castor loon orignal"
  }
}
