// The order of listings and of the report.
import bilingual { Language, Volume }

fn with_files(names: [Str]) -> Volume {
  var volume = Volume.new()
  for name in names { volume.create_file(:english, "/{name}") }
  volume
}

fn expect_order(volume: Volume, names: [Str]) {
  for language in Language.all {
    expect volume.list(language, "/").map(entry => entry.name(language)) == names
  }

  expect volume.untranslated(:french) == names.map(name => "/{name}")
}

test "a name that starts with a stroked letter is listed under the plain letter" {
  volume =
    with_files(["Zone", "Øresund", "Łutselk’e", "Đông", "Oslo", "Lyon", "Lac", "Dene", "Ottawa"])

  expect_order(volume, [
    "Dene", "Đông", "Lac", "Łutselk’e", "Lyon", "Øresund", "Oslo", "Ottawa", "Zone",
  ])

  expect volume.lookup(:english, "/øresund")?.name(:english) == "Øresund"
  expect volume.lookup(:english, "/Oresund") is none
}

test "a stroke breaks a tie after every other accent, and makes a different name" {
  var volume = with_files(["Bø", "Bon", "Bô", "Bo"])
  expect_order(volume, ["Bo", "Bô", "Bø", "Bon"])
  expect volume.create_file(:english, "/BØ") fails :clash(_, "Bø")
}
