#!/bin/sh
# Releases each example in a new project, as a user would.
set -eu

package=$PWD
caller=$(mktemp -d)
trap 'rm -rf "$caller"' EXIT

# Prints one of README.md's blocks, given its language and its number among those.
block() {
  awk -v start="\`\`\`$1" -v wanted="$2" '
    is_inside && $0 == "```" { exit }
    is_inside { print }
    $0 == start && ++seen == wanted { is_inside = 1 }
  ' "$package/README.md"
}

# A caller that claims nothing must have nothing to prove. It would search for the package's proofs
# without proofs/found/, which takes minutes and may not find them. So a function with a
# `proved require` is `internal`, since a caller proves that again for one that's `pub`.
release() {
  stet prove
  stet release
  grep '^claims: [0-9]*, not proved here' out/main.report
  out/main > printed.txt
}

cd "$caller"
stet new . tool
rm -r src/rules.stet src/main.tests test
stet add "$package" acme/why_changed

for example in 1 2; do
  block stet $example > src/main.stet
  release
  block text $example | diff - printed.txt
done

sed 's|^import why_changed|import acme/why_changed|' "$package/demo/main.stet" > src/main.stet
release
grep '^From 108.00 to 470.00:' printed.txt
