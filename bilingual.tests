// Examples of each public call.
import ./tests/sample { listing, mixed_drive }

test "a file is found by its path in either language" {
  volume = mixed_drive()
  expect volume.lookup(:english, "/Reports/Summer/Fisheries.pdf")?.name(:french) == "Pêches.pdf"
  expect volume.lookup(:french, "/Rapports/Été/Pêches.pdf")?.name(:english) == "Fisheries.pdf"
  expect volume.lookup(:french, "/Rapports/Été/Pêches.pdf")?.kind() == :file
  expect volume.lookup(:french, "/Rapports/Été")?.kind() == :folder
  expect volume.lookup(:french, "/")?.kind() == :folder
}

test "a path can't mix the languages, or go through a file" {
  volume = mixed_drive()
  for path in [
    "/Rapports",
    "/Reports/Été",
    "/Reports/Draft.txt/Reports",
    "/Reports/..",
    "/{"a".repeat(70_000)}",
  ] {
    expect volume.lookup(:english, path) is none
  }
}

test "a lookup ignores case and how accents were typed, but not the accents" {
  volume = mixed_drive()
  expect volume.lookup(:french, "/RAPPORTS/e\u{301}te\u{301}")?.name(:french) == "Été"
  expect volume.lookup(:french, "/Rapports/Ete") is none
}

test "a missing translation falls back to the other name" {
  volume = mixed_drive()
  draft = try volume.lookup(:french, "/Rapports/Draft.txt")
  expect draft.name(:french) == "Draft.txt"
    and draft.has_name(:english)
    and not draft.has_name(:french)
}

test "creating something is refused if it would clash in either view" {
  var volume = mixed_drive()
  expect volume.create_file(:english, "/reports", "Comptes") fails :clash(:english, "Reports")
  expect volume.create_file(:english, "/Accounts", "rapports") fails :clash(:french, "Rapports")
  expect volume.create_folder(:english, "/Rapports") fails :clash(:french, "Rapports")
  expect volume.create_folder(:english, "/Ébauches", "Plans") fails :clash(:english, "Ébauches")
  expect volume == mixed_drive()
}

test "creating something needs good names and a folder to put it in" {
  var volume = mixed_drive()
  expect volume.create_file(:english, "/") fails :bad_name("")
  expect volume.create_file(:english, "/..") fails :bad_name("..")
  expect volume.create_file(:english, "/And or", "et/ou") fails :bad_name("et/ou")
  expect volume.create_file(:english, "/Plan", "") fails :bad_name("")
  expect volume.create_file(:english, "/Plans/A") fails :missing("/Plans")
  expect volume.create_file(:english, "/Reports/Draft.txt/A") fails :not_a_folder(
    "/Reports/Draft.txt"
  )
  expect volume == mixed_drive()
}

test "a malformed path is refused" {
  path = each("", "Reports", "/Reports/", "//Reports", "/Nothing//Summer")
  var volume = mixed_drive()
  expect volume.lookup(:english, path) fails :bad_path(_)
  expect volume.create_folder(:english, path) fails :bad_path(_)
}

test "a path translates there and back, through fallbacks too" {
  (english, french) = each(
    ("/", "/"),
    ("/Reports/Summer/Fisheries.pdf", "/Rapports/Été/Pêches.pdf"),
    ("/Reports/Draft.txt", "/Rapports/Draft.txt"),
    ("/Ébauches", "/Ébauches"),
  )

  expect mixed_drive().translate(:english, english) == french
  expect mixed_drive().translate(:french, french) == english
}

test "a new path is translated, but not one that's in the wrong language" {
  expect mixed_drive().translate(:english, "/Reports/Winter") == "/Rapports/Winter"
  expect mixed_drive().translate(:french, "/Reports") fails :missing("/Reports")
  expect mixed_drive().spell(:french, "/Reports") fails :missing("/Reports")
}

test "a path that wouldn't come back the same has to be respelled first" {
  volume = mixed_drive()
  expect volume.translate(:french, "/rapports/ÉTÉ") fails :spelled_differently("/Rapports/Été")
  expect volume.translate(:french, volume.spell(:french, "/rapports/ÉTÉ")) == "/Reports/Summer"
  expect volume.spell(:french, "/") == "/"
}

test "what's written in one language is read in the other" {
  var volume = mixed_drive()
  volume.write_file(:english, "/Reports/Summer/Fisheries.pdf", "haddock")
  volume.write_file(:english, "/Reports/Summer/Fisheries.pdf", "cod")
  expect volume.read_file(:french, "/Rapports/Été/Pêches.pdf") == "cod".bytes
  expect volume.read_file(:french, "/Rapports/Draft.txt").is_empty()
}

test "only a file that exists can be read or written" {
  var volume = mixed_drive()
  expect volume.read_file(:english, "/Reports") fails :not_a_file("/Reports")
  expect volume.write_file(:english, "/", "cod") fails :not_a_file("/")
  expect volume.write_file(:english, "/Cod.txt", "cod") fails :missing("/Cod.txt")
}

test "removing something takes it out of both views" {
  var volume = mixed_drive()
  volume.remove(:french, "/Rapports/Été/Pêches.pdf")
  volume.remove(:english, "/Reports/Summer")
  expect listing(volume, :english, "/Reports") == "Draft.txt"
  expect listing(volume, :french, "/Rapports") == "Draft.txt"
}

test "the root and a folder that holds something can't be removed" {
  var volume = mixed_drive()
  expect volume.remove(:english, "/Reports") fails :not_empty("/Reports")
  expect volume.remove(:english, "/") fails :is_root
  expect volume.remove(:english, "/Rapports") fails :missing("/Rapports")
  expect volume == mixed_drive()
}

test "a new file doesn't get the contents of one that was removed" {
  var volume = mixed_drive()
  volume.write_file(:english, "/Reports/Draft.txt", "secret")
  volume.remove(:english, "/Reports/Draft.txt")
  volume.create_file(:english, "/Notice.txt")
  expect volume.read_file(:english, "/Notice.txt").is_empty()
}

fn Volume.serial(self, path: Str) -> Size { @record(@place_of(:english, path)).serial() }

test "a file keeps its serial through every change, and a new one in its place gets another" {
  var volume = mixed_drive()
  serial = volume.serial("/Reports/Draft.txt")
  volume.write_file(:english, "/Reports/Draft.txt", "cod")
  volume.set_translation(:english, "/Reports/Draft.txt", "Projet.txt")
  volume.rename(:english, "/Reports/Draft.txt", "Final.txt")
  volume.move(:english, "/Reports/Final.txt", "/")
  expect volume.serial("/Final.txt") == serial
  volume.remove(:english, "/Final.txt")
  volume.create_file(:english, "/Final.txt")
  expect volume.serial("/Final.txt") > serial
}

test "renaming changes one view, unless the other falls back to it" {
  var volume = mixed_drive()
  volume.rename(:english, "/Reports/Summer", "August")
  volume.rename(:english, "/Reports/Draft.txt", "Final.txt")
  expect listing(volume, :english, "/Reports") == "August, Final.txt"
  expect listing(volume, :french, "/Rapports") == "Été, Final.txt"
  expect volume.translate(:french, "/Rapports/Été/Pêches.pdf") == "/Reports/August/Fisheries.pdf"
}

test "renaming a fallback translates it" {
  var volume = mixed_drive()
  volume.rename(:english, "/Ébauches", "Drafts")
  expect volume.translate(:english, "/Drafts") == "/Ébauches"
}

test "something doesn't clash with itself" {
  var volume = mixed_drive()
  volume.rename(:english, "/Reports", "REPORTS")
  volume.set_translation(:french, "/Ébauches", "Ébauches")
  volume.rename(:french, "/Rapports", "Reports")
  expect volume.translate(:french, "/Reports") == "/REPORTS"
}

test "a translation can be added, and taken away again" {
  var volume = mixed_drive()
  volume.set_translation(:english, "/Reports/Draft.txt", "Projet.txt")
  expect listing(volume, :french, "/Rapports") == "Été, Projet.txt"
  volume.set_translation(:english, "/Reports/Draft.txt", none)
  expect listing(volume, :french, "/Rapports") == "Draft.txt, Été"
}

test "a new name is refused if it would clash, even only as a fallback" {
  var volume = mixed_drive()
  expect volume.rename(:french, "/Ébauches", "Rapports") fails :clash(:french, "Rapports")
  expect volume.rename(:french, "/Ébauches", "Reports") fails :clash(:english, "Reports")
  expect volume.set_translation(:english, "/Reports", "ébauches") fails :clash(:french, "Ébauches")
  expect volume == mixed_drive()
}

test "a translation can't be taken away if the fallback would clash" {
  var volume = Volume.new()
  volume.create_file(:english, "/Bread", "Pain")
  volume.create_file(:english, "/Pain", "Douleur")
  expect volume.set_translation(:english, "/Pain", none) fails :clash(:french, "Pain")
}

test "the root can't be named, and nothing can lose its last name" {
  var volume = mixed_drive()
  expect volume.rename(:english, "/", "Root") fails :is_root
  expect volume.set_translation(:english, "/", "Racine") fails :is_root
  expect volume.rename(:english, "/Reports", "") fails :bad_name("")
  expect volume.set_translation(:english, "/Ébauches", none) fails :only_name("/Ébauches")
  expect volume == mixed_drive()
}

test "a translation can't replace or remove something's only name" {
  var volume = Volume.new()
  volume.create_folder(:french, "/Rapports")
  before = copy volume
  for translation in [some("Reports"), some("Rapports"), none] {
    expect volume.set_translation(:english, "/Rapports", translation) fails :only_name("/Rapports")
  }

  expect volume.set_translation(:english, "/Rapports", "a/b") fails :bad_name("a/b")
  expect volume == before
  volume.set_translation(:french, "/Rapports", "Reports")
  expect volume.translate(:french, "/Rapports") == "/Reports"
}

test "the loss of an only name is refused before a clash is" {
  var volume = Volume.new()
  volume.create_file(:english, "/Minutes")
  volume.create_file(:english, "/Budget", "Prévisions")
  expect volume.set_translation(:french, "/Minutes", "Budget") fails :only_name("/Minutes")
  volume.rename(:french, "/Minutes", "Procès-verbal")
  expect volume.set_translation(:french, "/Procès-verbal", "Budget") fails :clash(
    :english,
    "Budget",
  )
}

test "a folder moves in both views, with all that it holds" {
  var volume = mixed_drive()
  volume.write_file(:english, "/Reports/Summer/Fisheries.pdf", "cod")
  volume.move(:french, "/Rapports/Été", "/Ébauches")
  expect listing(volume, :english, "/Reports") == "Draft.txt"
  expect listing(volume, :french, "/Rapports") == "Draft.txt"
  expect volume.read_file(:english, "/Ébauches/Summer/Fisheries.pdf") == "cod".bytes
  volume.move(:english, "/Ébauches/Summer", "/")
  expect listing(volume, :french, "/") == "Ébauches, Été, Rapports"
}

test "moving something to where it is does nothing" {
  var volume = mixed_drive()
  volume.move(:english, "/Reports/Summer", "/reports")
  expect volume == mixed_drive()
}

test "a folder can't be moved into itself, however the path is spelled" {
  var volume = mixed_drive()
  expect volume.move(:english, "/Reports", each("/Reports", "/REPORTS/summer")) fails :into_itself(
    "/Reports"
  )
  expect volume.move(:english, "/", "/Reports") fails :is_root
  expect volume.move(:english, "/Ébauches", "/Reports/Draft.txt") fails :not_a_folder(_)
  expect volume == mixed_drive()
}

test "a move is refused if it would clash in the view that the mover can't see" {
  var volume = mixed_drive()
  volume.create_file(:english, "/Been", "Été")
  before = copy volume
  expect volume.move(:english, "/Been", "/Reports") fails :clash(:french, "Été")
  expect volume == before
}

test "the report lists what lacks a name in each language" {
  var volume = mixed_drive()
  volume.create_file(:french, "/Ébauches/Avis.txt")
  volume.create_file(:english, "/Ébauches/Memo.txt")
  volume.create_file(:french, "/Rapports/Été/Crabe.pdf")
  volume.create_file(:english, "/Budget", "Budget")
  expect volume.untranslated(:french) == ["/Ébauches/Memo.txt", "/Reports/Draft.txt"]
  expect volume.untranslated(:english)
    == ["/Ébauches", "/Ébauches/Avis.txt", "/Rapports/Été/Crabe.pdf"]
  expect Volume.new().untranslated(:french).is_empty()
}

test "a translator can work down the report until it's empty" {
  var volume = mixed_drive()
  volume.create_file(:french, "/Ébauches/Avis.txt")
  for i, path in volume.untranslated(:english) { volume.set_translation(:french, path, "Name {i}") }
  expect volume.untranslated(:english).is_empty()
  expect volume.translate(:french, "/Ébauches/Avis.txt") == "/Name 0/Name 1"
}

test "a whole path is created in both languages at once" {
  var volume = mixed_drive()
  volume.create_folders(:english, "/reports/Winter/Ice", "/rapports/Hiver/Glace")
  volume.create_folders(:french, "/Rapports/Hiver/Neige/Poudrerie")
  expect volume.translate(:english, "/Reports/Winter/Ice") == "/Rapports/Hiver/Glace"
  expect volume.untranslated(:english)
    == ["/Ébauches", "/Rapports/Hiver/Neige", "/Rapports/Hiver/Neige/Poudrerie"]
}

test "creating a path that exists does nothing" {
  var volume = mixed_drive()
  volume.create_folders(:english, "/Reports/Summer", "/Rapports/Été")
  volume.create_folders(:english, "/Ébauches", "/Ébauches")
  volume.create_folders(:english, "/")
  expect volume == mixed_drive()
}

test "if a whole path is refused, none of it is created" {
  var volume = mixed_drive()
  expect volume.create_folders(:english, "/Rapports/A") fails :clash(:french, "Rapports")
  expect volume.create_folders(:english, "/A/B/..") fails :bad_name("..")
  expect volume.create_folders(:english, "/A/B", "A/B") fails :bad_path("A/B")
  expect volume.create_folders(:english, "/A/B", "/A") fails :wrong_translation("/A")
  expect volume.create_folders(:english, "/Reports/B", "/Comptes/B") fails :wrong_translation(_)
  expect volume.create_folders(:english, "/Reports/Draft.txt/B") fails :not_a_folder(_)
  expect volume == mixed_drive()
}

test "if a file is in the way of a whole path, the refusal names that file" {
  var volume = mixed_drive()
  file = each("/Rapports/Été/Pêches.pdf", "/rapports/e\u{301}te\u{301}/pêches.pdf")
  below = each("", "/Morue", "/Morue/2027")
  expect volume.create_folders(:french, file + below) fails :not_a_folder(file)
}

test "an empty path isn't the root" {
  var volume = mixed_drive()
  expect volume.list(:english, "") fails :bad_path("")
  expect volume.move(:english, "/Reports/Draft.txt", "") fails :bad_path("")
}
