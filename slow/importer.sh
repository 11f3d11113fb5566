#!/bin/sh
# Runs and proves the README's example in a project of its own. Such a project proves some of this
# package's claims again, and a proof can pass here and yet fail there.
set -eu

package=$(cd "$(dirname "$0")/.." && pwd)
project=$(mktemp -d)
trap 'rm -rf "$project"' EXIT
block() { sed -n "/^\`\`\`$1\$/,/^\`\`\`\$/p" "$package/README.md" | sed '1d;$d'; }

stet new "$project/survey" tool empty
cd "$project/survey"
stet add "$package" survey/strata
rm -f src/main.tests
block stet > src/main.stet
stet run src/main.stet > "$project/printed"
block text | diff - "$project/printed"
stet prove
stet prove deps
