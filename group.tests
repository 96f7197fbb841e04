// These tests use the second folder, unless they say otherwise.
fn two_folders() -> Group {
  var group = Group.new()
  for _ in 0..2 { group.add_member() }
  group
}

// An empty name is a missing translation.
fn Group.add_names(edit self, english: Str, french: Str) {
  require english.size <= spelling.max_name_size, french.size <= spelling.max_name_size

  @add(1, Fields { serial: 1, node: :unwritten_file, names: [english, french] })
}

fn Group.names(self, language: Language) -> Text {
  @offsets(1, language).map(offset => "{@record(offset).name(language)}").join(" ")
}

fn animals() -> Group {
  var group = two_folders()
  for (english, french) in [
    ("beaver", "castor"),
    ("moose", "orignal"),
    ("loon", ""),
    ("", "aigle"),
  ] {
    group.add_names(english, french)
  }

  group
}

test "both tables lead to the same record" {
  group = animals()
  expect group.find(1, :english, HashedName("moose")) is some(offset)
    and group.find(1, :french, HashedName("orignal")) == offset
  expect group.find(1, :french, HashedName("moose")) is none
}

test "each language has its own order, with fallbacks in their places" {
  expect animals().names(:english) == "aigle beaver loon moose"
  expect animals().names(:french) == "aigle castor loon orignal"
}

test "a clash in either language is refused, counting fallbacks" {
  var group = animals()
  expect group.add_names("beaver", "ours") fails Clash { language: :english, name: "beaver" }
  expect group.add_names("bear", "castor") fails Clash { language: :french, name: "castor" }
  expect group.add_names("castor", "") fails Clash { language: :french, name: "castor" }
  expect group.add_names("diver", "loon") fails Clash { language: :french, name: "loon" }
  expect group.add_names("aigle", "buse") fails Clash { language: :english, name: "aigle" }
  expect group.records == animals().records
}

test "one entry's French name may be another's English name" {
  var group = two_folders()
  group.add_names("bread", "pain")
  group.add_names("pain", "douleur")
  expect group.find(1, :english, HashedName("pain")) != group.find(1, :french, HashedName("pain"))
}

test "removing an entry frees both of its names" {
  var group = animals()
  group.remove(1, try group.find(1, :french, HashedName("castor")))
  expect group.names(:english) == "aigle loon moose"
  expect group.names(:french) == "aigle loon orignal"
  expect group.add_names("castor", "beaver") succeeds
}

test "a steady turnover of entries needs no more room" {
  var group = animals()
  live = group.records.size()
  for i in 0..200 {
    group.add_names("guest {i}", "visiteur {i}")
    group.remove(1, try group.find(1, :english, HashedName("guest {i}")))
    expect group.records.size() <= 2 * live
    expect group.names(:english) == "aigle beaver loon moose"
    expect group.names(:french) == "aigle castor loon orignal"
  }
}

test "two folders can each have the same name" {
  var group = animals()
  expect group.find(0, :english, HashedName("moose")) is none
  group.add(0, Fields { serial: 1, node: :unwritten_file, names: ["Moose", "élan"] })
  expect group.record(try group.find(0, :english, HashedName("moose"))).name(:french) == "élan"
  expect group.record(try group.find(1, :english, HashedName("Moose"))).name(:french) == "orignal"
}

test "names whose hashes all collide are still told apart" {
  // [ and { differ only in the case bit.
  names = List.filled_by(400, i => i.to_radix(2, 9).replace("0", "[").replace("1", "\{"))
  var group = two_folders()
  for name in names[..300] { group.add_names(name, "") }
  for name in names[..100] {
    group.remove(1, try group.find(1, :french, HashedName(name)))
  }

  for i, name in names {
    found =
      group.find(1, :english, HashedName(name)).map(offset => group.record(offset).name(:english))
    expect found == if 100 <= i < 300 { name } else { none }
  }
}

test "a replacement may keep its own names, but not take another's" {
  var group = animals()
  offset = try group.find(1, :english, HashedName("beaver"))
  taken = Fields { serial: 1, node: :unwritten_file, names: ["beaver", "Orignal"] }
  expect group.replace(1, offset, taken) fails Clash { language: :french, name: "orignal" }
  group.replace(1, offset, Fields { serial: 1, node: :unwritten_file, names: ["Beaver", "bièvre"] })
  expect group.names(:french) == "aigle bièvre loon orignal"
}
