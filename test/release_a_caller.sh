#!/bin/sh
# Releases README.md's first example in a new project, as a user would.
set -eu

package=$PWD
caller=$(mktemp -d)
trap 'rm -rf "$caller"' EXIT

# Prints one of README.md's blocks, given its language and its number among those.
block() {
  awk -v start="\`\`\`$1" -v wanted="$2" '
    is_inside && $0 == "```" { exit }
    is_inside { print }
    $0 == start && ++seen == wanted { is_inside = 1 }
  ' "$package/README.md"
}

cd "$caller"
stet new . tool
rm -r src/rules.stet src/main.tests test
stet add "$package" acme/why_changed

block stet 1 > src/main.stet
stet prove
stet release
out/main > printed.txt
block text 1 | diff - printed.txt
