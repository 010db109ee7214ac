#!/bin/sh
set -e
# Saves each of README.md's examples, runs its commands, and expects the output that it shows.
# test/hosts.sh runs this from the project's top, once the library is built.

scratch=$(mktemp -d)
trap 'rm -r "$scratch"' EXIT
ln -s "$PWD/README.md" "$PWD/hosts" "$PWD/dist" "$scratch"
cd "$scratch"

awk '
  match($0, /Save this as [a-z]+\.cpp/) { source = substr($0, RSTART + 13, RLENGTH - 13) }
  $0 == "```" { file = "" }
  file { print > file }
  $0 == "```cpp" { file = source }
  $0 == "```sh" { file = "commands" }
  $0 == "```text" { file = "expected" }
' README.md

sh -e commands >printed
diff expected printed
