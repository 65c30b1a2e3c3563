#!/bin/sh
# Adds the package to a new project, and checks that the README's examples print what their comments
# say.
set -eu
. test/user_project.sh

# The first three samples are whole programs.
for sample in 1 2 3; do
  awk -v wanted=$sample '/^```/ { on = /^```stet/ && ++seen == wanted; next } on' \
    "$package/README.md" > src/main.stet
  sed -n 's|.*Console.print.*  // ||p' src/main.stet > "$work/expected"
  test -s "$work/expected"
  stet run src/main.stet | diff "$work/expected" -
done
