#!/bin/sh
# Releases programs that add the package as README.md says, and checks what they print. The
# package's own release can't show this, since another project proves things for itself.
set -eu
. ./test/support/new_project.sh

# Releases the program on standard input, and expects it to print the arguments, one on each line.
release() {
  cat >src/main.stet
  stet release
  out/main >"$work/printed"
  printf '%s\n' "$@" | diff - "$work/printed"
}

# Prints what's in README.md's code block of the given kind.
readme_block() {
  sed -n '/^```'"$1"'$/,/^```$/{/^```/!p;}' "$package/README.md"
}

readme_block stet | release \
  '/Rapports/Été/Fisheries.pdf' \
  '/Rapports/Été/2028/Plan' \
  'Pêches.pdf' \
  '/Rapports/Été/Pêches.pdf' \
  'le nom « Rapports » est déjà pris en français'
readme_block text | diff - "$work/printed"

release /a <<'END'
import dept/bilingual { Volume }

fn main() {
  var drive = Volume.new()
  drive.create_folder(:english, "/a")
  Console.print(drive.translate(:english, "/a"))
}
END

release /Rapports/Brouillons/Plan hi Plan file false /Reports/Drafts/Plan /Reports/Drafts/Plan \
  /Reports/Drafts/Plan '/Plan n’existe pas' <<'END'
import dept/bilingual { Volume }

fn main() {
  var drive = Volume.new()
  drive.create_folders(:english, "/Reports/Drafts", "/Rapports/Ébauches")
  drive.create_folder(:english, "/Old")
  drive.remove(:english, "/Old")
  drive.create_file(:english, "/Notes")
  drive.write_file(:english, "/Notes", "hi")
  drive.rename(:english, "/Notes", "Plan")
  drive.move(:english, "/Plan", "/Reports/Drafts")
  drive.set_translation(:english, "/Reports/Drafts", "Brouillons")

  path = drive.translate(:english, "/Reports/Drafts/Plan")
  Console.print(path)
  Console.print(drive.read_file(:french, path).utf8_lossy())
  for entry in drive.list(:english, "/Reports/Drafts") { Console.print(entry.name(:french)) }
  if drive.lookup(:french, path) is some(entry) {
    Console.print("{entry.kind()}\n{entry.has_name(:french)}")
  }

  Console.print(drive.spell(:english, "/reports/drafts/plan"))
  for line in drive.untranslated(:french) { Console.print(line) }
  Console.print(drive.follow(:english, "/Notes"))
  drive.forget_old_paths()
  _ = drive.follow(:english, "/Plan") catch problem { Console.print(problem.message(:french)) }
}
END

for call in $(sed -n 's/^pub \(simd \)\{0,1\}fn [A-Za-z]*\.\([a-z_]*\)(.*/\2/p' "$package/bilingual.stet"); do
  grep -q "\.$call(" src/main.stet || { echo "the last program doesn't call $call"; exit 1; }
done

# If a program that makes every call needs none of the package's proofs, then no choice of calls
# does. A `proved require` on any `pub` function here would have each release search for them again.
grep -q 'not proved here, because they all belong to packages' out/main.report ||
  { echo "a release has to prove the package's claims again"; exit 1; }
