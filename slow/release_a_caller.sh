#!/bin/sh
# Releases each example in a new project, as a user would. Adding the package takes minutes after it
# has changed, so run this by hand.
set -eu

package=$(cd "$(dirname "$0")/.." && pwd)
caller=$(mktemp -d)
trap 'rm -rf "$caller"' EXIT

# Prints one of README.md's blocks, given its language and its number among those.
block() {
  awk -v start="\`\`\`$1" -v wanted="$2" '
    is_inside && $0 == "```" { exit }
    is_inside { print }
    $0 == start && ++seen == wanted { is_inside = 1 }
  ' "$package/README.md"
}

# A caller that claims nothing must have nothing to prove.
release() {
  stet prove
  stet release
  grep '^claims: [0-9]*, not proved here' out/main.report
  out/main > printed.txt
}

cd "$caller"
stet new . tool
rm -r src/rules.stet src/main.tests test
stet add "$package" acme/why_changed

for example in 1 2 3; do
  block stet $example > src/main.stet
  release
  block text $example | diff - printed.txt
done

sed 's|^import why_changed|import acme/why_changed|' "$package/demo/main.stet" > src/main.stet
release
grep '^From 108.00 to 470.00:' printed.txt
