// Each limit that README.md gives, and what it says to do instead.
import unicode
import ./sample { reports }

test "a link to something new breaks if a name along it changes before it's created" {
  var volume = reports()
  link = volume.translate(:english, "/Reports/Drafts/Plan")
  is_created_first = each(false, true)
  if is_created_first { volume.create_file(:english, "/Reports/Drafts/Plan") }
  volume.set_translation(:english, "/Reports/Drafts", "Brouillons")
  if is_created_first {
    expect volume.follow(:french, link) == "/Rapports/Brouillons/Plan"
  } else {
    volume.create_file(:english, "/Reports/Drafts/Plan")
    expect volume.follow(:french, link) fails :missing(_)
  }
}

test "replacing a document leaves its translation and its link behind, and writing to it doesn't" {
  var volume = reports()
  (path, link) = ("/Reports/Summer/Fisheries.pdf", "/Rapports/Été/Pêches.pdf")
  volume.write_file(:english, path, "new")
  expect volume.follow(:french, link) == link

  volume.rename(:english, path, "Fisheries.bak")
  volume.create_file(:english, path)
  expect volume.translate(:french, volume.follow(:french, link)) == "/Reports/Summer/Fisheries.bak"
  expect volume.lookup(:english, path)?.has_name(:french) == false
}

test "briefly reusing a name ends its old link, until the old holder has had it again" {
  var volume = reports()
  volume.rename(:english, "/Reports/Drafts", "Working")
  volume.create_folder(:english, "/Reports/Drafts")
  volume.remove(:english, "/Reports/Drafts")
  expect volume.follow(:english, "/Reports/Drafts") fails :removed(_)

  volume.rename(:english, "/Reports/Working", "Drafts")
  volume.rename(:english, "/Reports/Drafts", "Working")
  expect volume.follow(:english, "/Reports/Drafts") == "/Reports/Working"
}

test "renaming leaves the other name, and renaming a fallback takes it off the report" {
  var volume = reports()
  volume.rename(:english, "/Reports/Summer", "Winter")
  volume.rename(:french, "/Rapports/Drafts", "Drafts 2027")
  expect volume.translate(:english, "/Reports/Winter") == "/Rapports/Été"
  expect volume.untranslated(:french).is_empty()

  volume.set_translation(:english, "/Reports/Winter", none)
  expect volume.untranslated(:french) == ["/Reports/Winter"]
}

test "a report's path goes stale, and may then lead to something else" {
  var volume = reports()
  [line] = volume.untranslated(:french) else panic("only Drafts has no French name")
  volume.rename(:english, line, "Working")
  volume.rename(:english, "/Reports/Summer", "Drafts")
  expect volume.lookup(:english, line)?.name(:french) == "Été"
  expect volume.untranslated(:french) == ["/Reports/Working"]
}

test "names aren't checked for their extensions, or for what Windows allows" {
  var volume = reports()
  name = each("Pêches.exe", "CON", "a:b?", `..\..\x`)
  volume.set_translation(:english, "/Reports/Summer/Fisheries.pdf", name)
  expect volume.lookup(:french, "/Rapports/Été/{name}") is not none
}

test "a spelling of over 4,096 bytes finds nothing" {
  var volume = reports()
  path = "/{"é".repeat(1400)}"
  volume.create_file(:french, path)
  expect volume.lookup(:french, unicode.nfd(path)) is none
  expect volume.lookup(:french, unicode.nfc(unicode.nfd(path))) is not none
}

test "creating folders along a path refuses a direction mark, even in a folder that exists" {
  var volume = reports()
  typed = "/Reports\u{200e}"
  expect volume.create_folders(:english, "{typed}/A/B") fails :bad_name(_)
  expect volume.create_folders(:english, "/Reports/A", "/Rapports\u{200e}/À") fails :bad_name(_)
  volume.create_folder(:english, "{typed}/A")
  volume.create_folders(:english, "{volume.spell(:english, typed)}/A/B")
}
