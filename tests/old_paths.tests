// Examples of following old paths, as a user of the package sees it.
import bilingual { Language, Volume, max_name_size }
import ./sample { reports }

test "a French link that was made with fallback names survives their translation" {
  var volume = Volume.new()
  volume.create_folders(:english, "/Reports/Summer")
  volume.create_file(:english, "/Reports/Summer/Draft")
  volume.set_translation(:english, "/Reports", "Rapports")
  volume.set_translation(:english, "/Reports/Summer", "Été")
  for path in ["/Reports/Summer/Draft", "/Rapports/Summer/Draft", "/reports/SUMMER/draft"] {
    expect volume.follow(:french, path) == "/Rapports/Été/Draft"
  }

  expect volume.follow(:french, "/Reports/Été/Draft") fails :missing("/Reports/Été/Draft")
  expect volume.follow(:english, "/Rapports/Summer") fails :missing("/Rapports/Summer")
  expect volume.lookup(:french, "/Reports") is none
  expect volume.translate(:french, "/Reports") fails :missing("/Reports")
}

test "removing a folder doesn't break links to what was moved out of it" {
  var volume = Volume.new()
  volume.create_folder(:english, "/Inbox", "Boîte")
  volume.create_folder(:english, "/Archive", "Archives")
  volume.create_file(:english, "/Inbox/Plan")
  volume.rename(:english, "/Inbox/Plan", "Final plan")
  volume.move(:english, "/Inbox/Final plan", "/Archive")
  volume.remove(:english, "/Inbox")
  for path in ["/Inbox/Plan", "/Inbox/Final plan"] {
    expect volume.follow(:english, path) == "/Archive/Final plan"
  }

  for path in ["/Boîte/Plan", "/boi\u{302}te/plan"] {
    expect volume.follow(:french, path) == "/Archives/Final plan"
  }

  expect volume.follow(:english, "/Inbox") fails :removed("/Inbox")
  expect volume.follow(:french, "/Boîte") fails :removed("/Boîte")
  expect volume.follow(:english, "/Archive/Plan") fails :missing("/Archive/Plan")
  expect volume.follow(:french, "/Boite/Plan") fails :missing("/Boite/Plan")
}

fn two_years() -> Volume {
  var volume = Volume.new()
  volume.create_folder(:english, "/Current")
  for path in ["/Current/Budget", "/Current/Minutes"] { volume.create_file(:english, path) }
  volume.rename(:english, "/Current", "2026")
  volume.create_folder(:english, "/Current")
  volume.create_file(:english, "/Current/Budget")
  volume
}

fn two_years_filed() -> Volume {
  var volume = two_years()
  volume.rename(:english, "/Current", "2027")
  for path in ["/2027/Minutes", "/2026/Notes"] { volume.create_file(:english, path) }
  volume
}

test "a new folder with an old one's name only hides the paths that it has too" {
  volume = two_years()
  expect volume.follow(:english, "/Current/Budget") == "/Current/Budget"
  expect volume.follow(:english, "/Current/Minutes") == "/2026/Minutes"
}

test "a file that came after its folder was renamed had no path under the old name" {
  volume = two_years_filed()
  expect volume.follow(:english, "/Current/Budget") == "/2027/Budget"
  expect volume.follow(:english, "/Current/Minutes") == "/2026/Minutes"
  expect volume.follow(:english, "/Current/Notes") fails :missing("/Current/Notes")
}

test "old paths can be forgotten, and later ones are remembered again" {
  language = each(Language.all)
  var volume = two_years_filed()
  volume.forget_old_paths()
  expect volume.follow(language, "/Current/Minutes") fails :missing("/Current/Minutes")
  expect volume.follow(language, "/2026/Minutes") == "/2026/Minutes"
  volume.rename(:english, "/2026", "Past")
  expect volume.follow(language, "/2026/Minutes") == "/Past/Minutes"
  expect volume.follow(language, "/Current/Minutes") fails :missing("/Current/Minutes")
}

test "a removal is forgotten too, and what's created afterward is still told apart" {
  var volume = two_years()
  volume.remove(:english, "/2026/Budget")
  volume.forget_old_paths()
  expect volume.follow(:english, "/2026/Budget") fails :missing("/2026/Budget")
  volume.rename(:english, "/2026", "Past")
  volume.create_file(:english, "/Past/Budget")
  expect volume.follow(:english, "/2026/Budget") fails :missing("/2026/Budget")
}

test "a removed holder is reported, and neither an earlier one nor its replacement" {
  var volume = Volume.new()
  volume.create_file(:english, "/Budget")
  volume.rename(:english, "/Budget", "Old budget")
  volume.create_file(:english, "/Budget")
  volume.remove(:english, "/Budget")
  expect volume.follow(:english, "/Budget") fails :removed("/Budget")

  volume.create_folder(:english, "/A")
  volume.create_file(:english, "/A/x")
  volume.rename(:english, "/A", "B")
  volume.remove(:english, "/B/x")
  volume.create_file(:english, "/B/x")
  expect volume.follow(:english, "/A/x") fails :removed("/A/x")
  expect volume.follow(:english, "/B/x") == "/B/x"
}

test "an old path reserves no name, and passes to whatever takes it" {
  var volume = Volume.new()
  for path in ["/Rental", "/Location"] { volume.create_file(:english, path) }
  volume.set_translation(:english, "/Location", "Emplacement")
  expect volume.follow(:french, "/Location") == "/Emplacement"
  volume.set_translation(:english, "/Rental", "Location")
  for path in ["/Rental", "/Location"] { expect volume.follow(:french, path) == "/Location" }
  volume.set_translation(:english, "/Rental", none)
  expect volume.follow(:french, "/Location") == "/Rental"
}

test "a write and a refused change leave old paths alone, and a bad path is refused" {
  var volume = Volume.new()
  volume.create_file(:english, "/B", "Deux")
  volume.rename(:english, "/B", "C")
  volume.write_file(:english, "/C", "hi")
  expect volume.create_file(:english, "/B", "Deux") fails :clash(:french, "Deux")
  expect volume.follow(:english, "/B") == "/C"
  expect volume.follow(:english, "/") == "/"
  expect volume.follow(:english, "/B/x") fails :missing("/B/x")
  for path in ["/B/", "B", "", "//B"] { expect volume.follow(:english, path) fails :bad_path(path) }
}

test "a file that's first written after its folder was renamed keeps its old path" {
  var volume = two_years()
  volume.write_file(:english, "/2026/Minutes", "hi")
  expect volume.follow(:english, "/Current/Minutes") == "/2026/Minutes"
}

test "a folder that's made after another was removed doesn't get its links" {
  var volume = Volume.new()
  volume.create_folders(:english, "/Old/Inner")
  volume.remove(:english, "/Old/Inner")
  volume.remove(:english, "/Old")
  volume.create_folders(:english, "/New/Other")
  for path in ["/Old", "/old/inner"] { expect volume.follow(:english, path) fails :removed(path) }
  for path in ["/Old/Other", "/New/Inner"] {
    expect volume.follow(:english, path) fails :missing(path)
  }
}

test "an old path leads to today's spelling of a name" {
  var volume = Volume.new()
  volume.create_file(:french, "/Ébauche")
  volume.rename(:french, "/Ébauche", "oeuvre d'art")
  volume.rename(:french, "/oeuvre d'art", "Œuvre d’art")
  expect volume.follow(each(Language.all), "/E\u{301}BAUCHE") == "/Œuvre d’art"
}

test "the longest name can be followed, and a longer one is missing" {
  name = "é".repeat(max_name_size / 2)
  var volume = Volume.new()
  volume.create_folders(:english, "/{name}/{name}/a")
  volume.rename(:english, "/{name}", "Short")
  expect volume.follow(:english, "/{name}/{name}/a") == "/Short/{name}/a"
  expect volume.follow(:english, "/{name}\u{200b}") fails :missing(_)
}

test "after two folders swap names, each path leads to whatever had all of it last" {
  var volume = reports()
  volume.rename(:english, "/Reports/Summer", "Spare")
  volume.rename(:english, "/Reports/Drafts", "Summer")
  volume.rename(:english, "/Reports/Spare", "Drafts")
  expect volume.follow(:english, "/Reports/Summer") == "/Reports/Summer"
  expect volume.follow(:english, "/Reports/Summer/Fisheries.pdf") == "/Reports/Drafts/Fisheries.pdf"
  expect volume.follow(:english, "/Reports/Spare") == "/Reports/Drafts"
  expect volume.follow(:french, "/Rapports/Drafts") == "/Rapports/Summer"
  expect volume.follow(:french, "/Rapports/Spare") fails :missing("/Rapports/Spare")
}

test "a short French path is spelled and followed when its English one is very long" {
  var volume = reports()
  (top, today) = ("/{"n".repeat(2000)}", "/Long/Rapports/Été/Pêches.pdf")
  volume.create_folder(:english, top, "Long")
  volume.move(:english, "/Reports", top)
  expect volume.spell(:french, "/long/rapports/été/pêches.pdf") == today
  expect volume.follow(:french, "/Rapports/Été/Pêches.pdf") == today
  expect volume.move(:french, "/Long", "/long/rapports/été") fails :into_itself("/Long")

  volume.rename(:english, top, "Top")
  expect volume.translate(:french, "/Long/Rapports/Été/Plan") == "/Top/Reports/Summer/Plan"
}

test "a copy of a volume has its own contents and its own old paths" {
  var volume = reports()
  (path, link) = ("/Reports/Summer/Fisheries.pdf", "/Rapports/Été/Pêches.pdf")
  volume.write_file(:english, path, [0x00, 0xff, 0x80])
  volume.rename(:english, "/Reports/Drafts", "Working")

  var copied = copy volume
  copied.write_file(:english, path, [])
  copied.forget_old_paths()
  expect volume.read_file(:french, link) == [0x00, 0xff, 0x80]
  expect volume.follow(:english, "/Reports/Drafts") == "/Reports/Working"
  expect copied.read_file(:french, link).is_empty()
  expect copied.follow(:english, "/Reports/Drafts") fails :missing("/Reports/Drafts")
}
