// Examples of translating the path of something that isn't there yet.
import bilingual { Volume, max_name_size }
import ./sample { reports }

test "the part that exists is translated, and the new names stay as they were typed" {
  (english, french) = each(
    ("/Reports/Summer/Budget.xlsx", "/Rapports/Été/Budget.xlsx"),
    ("/Reports/Drafts/Note d’été", "/Rapports/Drafts/Note d’été"),
    ("/Reports/Summer/Fisheries.pdf", "/Rapports/Été/Pêches.pdf"),
    ("/", "/"),
    ("/Reports/2028/Summer/Plan", "/Rapports/2028/Summer/Plan"),
    ("/Reports/2028/Été", "/Rapports/2028/Été"),
    ("/Minutes/May", "/Minutes/May"),
    ("/Reports/Ete/Plan", "/Rapports/Ete/Plan"),
    ("/Reports/Summer/new PLAN", "/Rapports/Été/new PLAN"),
    ("/Reports/cafe\u{301}\u{a0}co\u{2011}op", "/Rapports/cafe\u{301}\u{a0}co\u{2011}op"),
  )

  expect reports().translate(:english, english) == french
  expect reports().translate(:french, french) == english
}

test "a refusal for spelling mends the part that exists, and only that" {
  (typed, mended) = each(
    ("/reports/SUMMER/new PLAN", "/Reports/Summer/new PLAN"),
    ("/Reports/Summer/fisheries.pdf", "/Reports/Summer/Fisheries.pdf"),
    ("/Rep\u{200b}orts/2028/summer", "/Reports/2028/summer"),
  )

  expect reports().translate(:english, typed) fails :spelled_differently(mended)
}

test "a path past a file, or with a name that isn't allowed, is missing however it's spelled" {
  path = each(
    "/Reports/Summer/Fisheries.pdf/Annex",
    "/reports/summer/fisheries.pdf/Annex",
    "/Reports/../Plan",
    "/reports/New/..",
    "/Reports/New /Plan",
    "/.",
    "/Reports/New/a\u{0}b/Plan",
    "/Reports/\u{200b}",
  )

  expect reports().translate(:english, path) fails :missing(path)
}

test "a new name can be as long as any other" {
  name = "a".repeat(max_name_size)
  expect reports().translate(:english, "/Reports/{name}") == "/Rapports/{name}"
  for path in ["/Reports/{name}a", "/Reports/New/{name}a"] {
    expect reports().translate(:english, path) fails :missing(path)
  }
}

test "a badly formed new path is a bad path" {
  path = each("/Reports/New/", "/Reports/New//Plan", "/reports/..//Plan", "New", "")
  expect reports().translate(:english, path) fails :bad_path(path)
}

test "a new name that the other view already shows is refused, since it wouldn't come back" {
  var volume = reports()
  path = each(
    "/Rapports",
    "/Rapports/Plan",
    "/Reports/Été/Plan",
    "/Reports/E\u{301}TE\u{301}",
    "/Reports/Summer/Pêches.pdf",
    "/Reports/Summer/pêches.pdf/Annex",
  )

  expect volume.translate(:english, path) fails :missing(path)
  expect volume.create_folders(:english, path) fails :clash(:french, _)
}

test "a new French name that English readers already see is refused, once the spelling is mended" {
  volume = reports()
  expect volume.translate(:french, "/rapports/Summer") fails :spelled_differently(
    "/Rapports/Summer"
  )
  expect volume.translate(:french, "/Rapports/Summer") fails :missing("/Rapports/Summer")
}

test "translating creates nothing, and what's created later has the path that was given" {
  var volume = reports()
  expect volume.translate(:english, "/Reports/2028/Plan") == "/Rapports/2028/Plan"
  expect volume.lookup(:english, "/Reports/2028") is none
  expect volume.spell(:english, "/Reports/2028") fails :missing("/Reports/2028")
  expect volume.follow(:english, "/Reports/2028") fails :missing("/Reports/2028")
  volume.create_folder(:english, "/Reports/2028")
  volume.create_file(:english, "/Reports/2028/Plan")
  expect volume.lookup(:french, "/Rapports/2028/Plan")?.kind() == :file
}

test "a name that something used to have is as new as any other" {
  var volume = reports()
  volume.rename(:english, "/Reports/Drafts", "Working")
  expect volume.translate(:english, "/Reports/Drafts/Plan") == "/Rapports/Drafts/Plan"
  expect volume.follow(:english, "/Reports/Drafts") == "/Reports/Working"

  volume.remove(:english, "/Reports/Summer/Fisheries.pdf")
  expect volume.translate(:english, "/Reports/Summer/Pêches.pdf") == "/Rapports/Été/Pêches.pdf"
}

fn translated_folders() -> Volume {
  var volume = Volume.new()
  volume.create_folders(:english, "/Reports/Summer", "/Rapports/Été")
  volume
}

test "new folders whose names are all the same in both paths are left to be translated" {
  var volume = translated_folders()
  volume.create_folders(:english, "/Reports/Minutes/May", "/Rapports/Minutes/May")
  expect volume.lookup(:french, "/Rapports/Minutes/May")?.kind() == :folder
  expect volume.lookup(:french, "/Rapports/Minutes/May")?.has_name(:french) == false
  expect volume.untranslated(:french) == ["/Reports/Minutes", "/Reports/Minutes/May"]

  volume.set_translation(:english, "/Reports/Minutes", "Minutes")
  expect volume.untranslated(:french) == ["/Reports/Minutes/May"]

  volume.create_folders(:french, "/Rapports/Été/Ébauches", "/Reports/Summer/Ébauches")
  expect volume.untranslated(:english) == ["/Rapports/Été/Ébauches"]
}

test "new names count as translated if any differs at all, or if just one thing is created" {
  var volume = translated_folders()
  volume.create_folders(:english, "/Reports/2028/May", "/Rapports/2028/Mai")
  volume.create_folders(:english, "/Reports/April/2028", "/Rapports/Avril/2028")
  volume.create_folders(:english, "/Reports/Budget", "/Rapports/BUDGET")
  volume.create_folders(:english, "/Reports/Café", "/Rapports/Cafe\u{301}")
  volume.create_folder(:english, "/Reports/Finance", "Finance")
  volume.create_folders(:english, "/Reports/Finance", "/Rapports/Finance")
  volume.create_file(:english, "/Reports/Index", "Index")
  expect volume.untranslated(:french).is_empty()
}

test "new names that are the same in both paths are refused as any others are" {
  var volume = translated_folders()
  expect volume.create_folders(
    :english,
    "/Reports/Plans",
    "/Comptes/Plans",
  ) fails :wrong_translation("/Comptes/Plans")
  expect volume.create_folders(:english, "/Rapports", "/Rapports") fails :clash(:french, "Rapports")
  expect volume == translated_folders()
}

test "a new path's translation has to match a fallback along it, in any spelling" {
  var volume = reports()
  (path, wrong) = ("/Reports/Drafts/May", "/Rapports/Brouillons/Mai")
  expect volume.create_folders(:english, path, wrong) fails :wrong_translation(wrong)
  volume.create_folders(:english, path, "/rapports/DRAFTS/Mai")
  expect volume.translate(:english, path) == "/Rapports/Drafts/Mai"
}

test "a new name that's the same in both paths is reported, however the rest is spelled" {
  var volume = reports()
  volume.create_folders(:english, "/Reports/Drafts/May", "/rapports/DRAFTS/Mai")
  volume.create_folders(:english, "/reports/June", "/RAPPORTS/June")
  expect volume.untranslated(:french) == ["/Reports/Drafts", "/Reports/June"]
}
