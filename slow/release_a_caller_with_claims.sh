#!/bin/sh
# Releases a program whose own claims rest on explain's, so that it has to prove those again.
#
# A caller doesn't get proofs/found/, and takes less as given than the package's own proof does, such
# as that a proof's text fits in a Change. This takes minutes, so run it by hand after changing a proof.
set -eu

package=$(cd "$(dirname "$0")/.." && pwd)
caller=$(mktemp -d)
trap 'rm -rf "$caller"' EXIT

cd "$caller"
stet new . tool
rm -r src/rules.stet src/main.tests test
stet add "$package" acme/why_changed

cat > src/main.stet <<'PROGRAM'
import acme/why_changed { Explanation, Row, Section, Version }

fn taxi(km: Int) -> Version {
  fare = Section { name: "fare", rows: [Row { name: "rate", amount: :fact("km") }] }
  Version { facts: Map.of_pairs([("km", :number(km))]), sections: [fare] }
}

fn explained(before: Version, after: Version) -> Explanation {
  claim if succeeds { result.shares.all_distinct(share => share.cause) }

  why_changed.explain(before, after)
}

fn main() { Console.print("{explained(taxi(10), taxi(13)).difference()}") }
PROGRAM

stet prove
stet release
[ "$(out/main)" = 3 ]
