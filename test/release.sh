#!/bin/sh
# Releases programs that add the package as README.md says, and checks what they print. The
# package's own release can't show this, since another project proves things for itself.
set -eu
package=$PWD
work=$(mktemp -d)
trap 'rm -rf "$work"' EXIT

cd "$work"
stet new app tool >/dev/null
cd app
stet add "$package" dept/bilingual >/dev/null
rm -r src/* test

# Releases the program on standard input, and expects it to print the arguments, one on each line.
release() {
  cat >src/main.stet
  stet release
  out/main >"$work/printed"
  printf '%s\n' "$@" | diff - "$work/printed"
}

sed -n '/^```stet$/,/^```$/{/^```/!p;}' "$package/README.md" | release \
  '/Rapports/Été/Fisheries.pdf' \
  '/Rapports/Été/2028/Plan' \
  'Pêches.pdf' \
  '/Rapports/Été/Pêches.pdf' \
  'le nom « Rapports » est déjà pris en français'

release /a <<'END'
import dept/bilingual { Volume }

fn main() {
  var drive = Volume.new()
  drive.create_folder(:english, "/a")
  Console.print(drive.translate(:english, "/a"))
}
END
