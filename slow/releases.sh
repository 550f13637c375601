#!/bin/sh
# Releases programs that use the package, each from a new project of its own. A caller's release
# proves the package's claims again, for its own type of kind and without proofs/found/, so it can
# fail though the package proves in its own folder.
set -eu

package=$(cd "$(dirname "$0")/.." && pwd)
work=$(mktemp -d)
trap 'rm -rf "$work"' EXIT
cd "$work"

# Each example in README.md is a whole program.
awk '/^```/ { file = "" } file { print > file } /^```stet/ { file = "example_" ++count ".stet" }' \
  "$package/README.md"

release() (
  stet new "$1" tool empty && cd "$1" && stet add "$package" local/netgrow &&
    cp "../$1.stet" src/main.stet && stet release -o out/caller && out/caller
)

status=0
for program in *.stet; do
  if release "${program%.stet}" > log 2>&1; then
    echo "$program was released, and ran"
  else
    cat log
    echo "broken: $program can be released and run"
    status=1
  fi
done

exit $status
