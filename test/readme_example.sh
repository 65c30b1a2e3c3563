#!/bin/sh
# Adds the package to a new project, and checks that the README's examples print what their comments
# say.
set -eu

package=$PWD
work=$(mktemp -d)
trap 'rm -rf "$work"' EXIT
stet new "$work/user" tool empty
cd "$work/user"
stet add "$package" games/odds
rm -f src/*.tests

# The first three samples are whole programs.
for sample in 1 2 3; do
  awk -v wanted=$sample '/^```/ { on = /^```stet/ && ++seen == wanted; next } on' \
    "$package/README.md" > src/main.stet
  sed -n 's|.*Console.print.*  // ||p' src/main.stet > "$work/expected"
  test -s "$work/expected"
  stet run src/main.stet | diff "$work/expected" -
done
