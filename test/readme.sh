#!/bin/sh
# Follows README.md's example in a new project, and compares what it prints with what's shown there.
set -eu

package=$PWD
scratch=$(mktemp -d)
trap 'rm -rf "$scratch"' EXIT

# Prints the block of README.md that's in this language.
block() { sed -n "/^\`\`\`$1\$/,/^\`\`\`\$/p" "$package/README.md" | sed '1d;$d'; }

cd "$scratch"
eval "$(block sh | sed 's|PATH/TO/loghist|"$package"|')"
block stet > src/main.stet
stet run > "$scratch/printed"
block text | diff - "$scratch/printed"
