// Which refusal a call gets when more than one thing is wrong with it.
import ./sample { reports }

test "creating checks the new name, then its folder, and then the translation" {
  var volume = reports()
  expect volume.create_file(:english, "/Nowhere/..") fails :bad_name("..")
  expect volume.create_file(:english, "/Nowhere/Plan", "..") fails :missing("/Nowhere")
}

test "renaming checks the path before the new name" {
  var volume = reports()
  expect volume.rename(:english, "/Nowhere", "..") fails :missing("/Nowhere")
  expect volume.rename(:english, "/", "..") fails :is_root
}

test "moving checks the path before the destination" {
  var volume = reports()
  expect volume.move(:english, "/Nowhere", "/Elsewhere") fails :missing("/Nowhere")
  expect volume.move(:english, "/Reports/Drafts", "/Elsewhere") fails :missing("/Elsewhere")
}
