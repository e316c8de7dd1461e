#!/bin/sh
# Does what README.md tells a user to: adds the package to a new program, releases the example and
# runs it. A release by an importer has its own rules, so this project's gate doesn't show that.
set -eu
package=$PWD
user=$(mktemp -d)
trap 'rm -rf "$user"' EXIT

block() { sed -n "/^\`\`\`$1\$/,/^\`\`\`\$/p" "$package/README.md" | sed '1d;$d'; }

stet new "$user" tool empty
cd "$user"
stet add "$package" my/reach
block stet > src/main.stet
block text > expected.txt
stet release
out/main | diff expected.txt -
