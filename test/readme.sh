#!/bin/sh
# Releases the README's example from a fresh project, as a user would.
#
# A `proved require` on a `pub` function, even in a private module, would have every user's release
# prove this package all over again. So such functions are `internal`, and this checks for that.
set -eu

package=$PWD
project=$(mktemp -d)
trap 'rm -rf "$project"' EXIT
cd "$project"

stet new . tool empty
rm -f src/main.tests
stet add "$package" trees/lockstep
sed -n '/^```stet$/,/^```$/p' "$package/README.md" | grep -v '^```' > src/main.stet
stet release > release.log 2>&1 || { cat release.log; exit 1; }
if grep '^Proved' release.log; then
  echo "a user with no claims had to prove ours"
  exit 1
fi

out/main > printed
printf 'Travel -20\nRepairs 7\nRent -2\n' | diff - printed
