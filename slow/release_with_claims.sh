#!/bin/sh
# Releases programs whose own claims rest on the package's, so that they have to prove those again.
# A proof that only just passes in this project can fail there. Run it from the project's top.
set -eu
. ./test/support/new_project.sh

# What's proved again depends on the calls that a program makes, so one makes few and one makes all.
for changes in '' '
  drive.create_folders(:english, "/b/c", "/d/e")
  drive.create_file(:english, "/f")
  drive.write_file(:english, "/f", drive.read_file(:english, "/f").list())
  drive.rename(:english, "/f", "g")
  drive.move(:english, "/g", "/b")
  drive.set_translation(:english, "/b/g", "h")
  drive.remove(:english, drive.follow(:english, "/f"))
  drive.forget_old_paths()
  _ = (drive.lookup(:french, "/d"), drive.list(:french, "/d"))
  _ = (drive.spell(:french, "/D"), drive.untranslated(:french))'
do
  cat >src/main.stet <<END
import dept/bilingual { Volume }

fn add_folder(edit drive: Volume, path: Str) {
  claim if fails { identical(drive, old drive) }

  drive.create_folder(:english, path)
}

fn main() {
  var drive = Volume.new()
  add_folder(edit drive, "/a")$changes
  Console.print(drive.translate(:english, "/a"))
}
END
  stet release
  test "$(out/main)" = /a
done
