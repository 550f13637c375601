#!/bin/sh
# Releases programs that use the package, each from a new project of its own. A caller's release
# proves the package's claims again, for its own type of kind and without proofs/found/, so it can
# fail though the package proves in its own folder.
set -eu

package=$(cd "$(dirname "$0")/.." && pwd)
work=$(mktemp -d)
trap 'rm -rf "$work"' EXIT
cd "$work"

# Each example in README.md is a whole program, and a text block after it is what it prints.
awk '
  /^```/ { file = "" }
  file { print > file }
  /^```stet/ { file = "example_" ++count ".stet" }
  /^```text/ { file = "example_" count ".expected" }
' "$package/README.md"

# Writes a program, given its name, its type of kind, a kind of that type, and its calls.
write_program() {
  cat > "$1.stet" <<END
import random
import local/netgrow { Network, Newcomer, Pairing, Recipe }

type Role = person | page
data Place { name: Text, floor: Int }
type Kind = $2

fn main() {
  kind: Kind = $3
  var rng = random.new(1)
  $4
}
END
}

two_nodes='network = Network.from_degrees(Pairing<Kind>.unrestricted(), [kind, kind], [1, 1], edit rng)
  Console.print("{network.links()}")'

# Each call in README.md's table. Every line also works alone, after the start.
start='var network = Network.new(Pairing<Kind>.unrestricted())
  for _ in 0..4 { _ = network.add_node(kind) }'
calls='network = Network.from_degrees(Pairing.only([(kind, kind)]), List.filled(4, kind), [1, 1, 0, 0], edit rng)
  network.link(2, 3)
  network.grow(9, Recipe<Kind> { newcomers: [Newcomer { kind, links: 2 }] }, edit rng)
  network.shuffle(edit rng)
  Console.print("{network.unlink(0, 1)}")
  Console.print("{network.leave(0)}")
  Console.print("{network.merge(1, 2)}")
  Console.print("{network.node_count()} {network.kind(2)} {network.degree(2)} {network.neighbors(2).size} {network.are_linked(2, 3)} {network.links()}")
  Console.print("{network.pairing().allows(kind, kind)} {network.is_present(0)} {network.present_count()} {network.present_nodes()}")
  Console.print("{network.average_clustering()}")
  Console.print("{network.history} {network.step_count} {network.lifetimes().size} {network.stays().size}")
  Console.print("{network.as_of(1).node_count()}")
  network = Network.new(Pairing.except([(kind, kind)]))'

write_programs_for() {
  write_program "two_$1" "$2" "$3" "$two_nodes"
  write_program "every_call_on_$1" "$2" "$3" "$start
  $calls"
}

write_programs_for numbers Int 0
write_programs_for texts Text '"person"'
write_programs_for records Place 'Place { name: "hall", floor: 1 }'
write_programs_for variants Role :person

# A release proves only what its program reaches, so fewer calls can fail where all of them pass.
echo "$calls" | nl | while read -r number call; do
  write_program "call_$number" Text '"person"' "$start
  $call"
done

release() (
  stet new "$1" tool empty && cd "$1" && stet add "$package" local/netgrow &&
    cp "../$1.stet" src/main.stet && stet release -o out/caller && out/caller > printed &&
    { [ ! -f "../$1.expected" ] || diff "../$1.expected" printed; }
)

status=0
for program in *.stet; do
  if release "${program%.stet}" > log 2>&1; then
    echo "$program was released, and ran"
  else
    cat log
    echo "broken: $program can be released, and runs as shown"
    status=1
  fi
done

exit $status
