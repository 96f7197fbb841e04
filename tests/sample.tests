// The volumes that the examples start from, and a short way to read a folder.
import bilingual { Language, Volume }

// Only Drafts is untranslated.
pub fn reports() -> Volume {
  var volume = Volume.new()
  volume.create_folders(:english, "/Reports/Summer", "/Rapports/Été")
  volume.create_file(:english, "/Reports/Summer/Fisheries.pdf", "Pêches.pdf")
  volume.create_folder(:english, "/Reports/Drafts")
  volume
}

// Each view has a fallback, since Draft.txt has no French name and Ébauches no English one.
pub fn mixed_drive() -> Volume {
  var volume = Volume.new()
  volume.create_folder(:english, "/Reports", "Rapports")
  volume.create_folder(:french, "/Rapports/Été", "Summer")
  volume.create_file(:english, "/Reports/Summer/Fisheries.pdf", "Pêches.pdf")
  volume.create_file(:english, "/Reports/Draft.txt")
  volume.create_folder(:french, "/Ébauches")
  volume
}

pub fn listing(volume: Volume, language: Language, path: Str) -> Text {
  volume.list(language, path).map(entry => "{entry.name(language)}").join(", ")
}
