// The volume that the examples in this folder start from.
import bilingual { Volume }

// Only Drafts is untranslated.
pub fn reports() -> Volume {
  var volume = Volume.new()
  volume.create_folders(:english, "/Reports/Summer", "/Rapports/Été")
  volume.create_file(:english, "/Reports/Summer/Fisheries.pdf", "Pêches.pdf")
  volume.create_folder(:english, "/Reports/Drafts")
  volume
}
