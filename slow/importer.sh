#!/bin/sh
# Runs and proves the README's examples in a project of its own. Such a project proves some of this
# package's claims again, and a proof can pass here and yet fail there.
set -eu

package=$(cd "$(dirname "$0")/.." && pwd)
project=$(mktemp -d)
trap 'rm -rf "$project"' EXIT

# Prints the README's block of the language $1 whose number is $2.
block() {
  awk -v start="\`\`\`$1" -v wanted="$2" '
    $0 == "```" { inside = 0 }
    inside { print }
    $0 == start { inside = ++seen == wanted }
  ' "$package/README.md"
}

stet new "$project/survey" tool empty
cd "$project/survey"
stet add "$package" survey/strata
rm -f src/main.tests
for example in 1 2 3; do
  block stet $example > src/main.stet
  stet run src/main.stet > "$project/printed"
  block text $example | diff - "$project/printed"
  stet prove
done
stet prove deps
