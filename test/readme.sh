#!/bin/sh
# Releases the README's examples from a fresh project, as a user would.
#
# A `proved require` on a `pub` function, even in a private module, would have every user's release
# prove this package all over again. So such functions are `internal`, and this checks for that.
set -eu

package=$PWD
project=$(mktemp -d)
trap 'rm -rf "$project"' EXIT
cd "$project"

stet new . tool empty
rm -f src/main.tests
stet add "$package" trees/lockstep

# Takes the example's number, and what it should print.
check_example() {
  awk -v wanted="$1" '/^```/ { is_inside = $0 == "```stet" && ++seen == wanted; next } is_inside' \
    "$package/README.md" > src/main.stet
  stet release > release.log 2>&1 || { cat release.log; exit 1; }
  if grep '^Proved' release.log; then
    echo "a user with no claims had to prove ours"
    exit 1
  fi

  out/main > printed
  printf '%b' "$2" | diff - printed
}

check_example 1 'Travel -20\nRepairs 7\nRent -2\n'
check_example 2 'Travel 5\nPartial total 5\n'
