# Sourced from the project's top by the scripts that release a program. It leaves them in an empty
# project that has added the package as README.md says, inside the temporary folder $work.
package=$PWD
work=$(mktemp -d)
trap 'rm -rf "$work"' EXIT

cd "$work"
stet new app tool >/dev/null
cd app
stet add "$package" dept/bilingual >/dev/null
rm -r src/* test
