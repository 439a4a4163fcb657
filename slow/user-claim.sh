#!/bin/sh
# Checks that a user can prove a claim about each walk, with keys and nodes of their own. That proves
# the package's claims that it rests on again, and there a lemma has to state its limits on sizes.
# Run it from the package's folder.
set -eu

package=$PWD
project=$(mktemp -d)
trap 'rm -rf "$project"' EXIT
cd "$project"

stet new . tool empty
rm -f src/main.tests
stet add "$package" trees/lockstep
cat > src/main.stet <<'END'
import trees/lockstep { Choice, Closing, Decision, Rules }

data Account { code: (u8, Text), parts: List<Account> = [] }

fn review(code: (u8, Text)) -> Decision<Int> {
  if code.0 == 9 { :skip } else { :combine(1) }
}

fn fetch(take account: Account) -> List<Account> { account.parts }

fn audit(take roots: List<Account>, rules: Rules) {
  claim before fetch(_) { last review(_) returned :combine(_) }

  _ = lockstep.walk(
    roots,
    each => each.code,
    _ => true,
    each => fetch(each),
    visit => review(visit.key),
    rules,
  )
}

fn label(closing: Closing<(u8, Text), Int, Text>) -> Choice<Text> { :keep(closing.key.1) }

fn rolling_audit(take roots: List<Account>, rules: Rules) {
  claim before fetch(_) { last review(_) returned :combine(_) }

  _ = lockstep.rolling_walk(
    roots,
    each => each.code,
    _ => true,
    each => fetch(each),
    visit => review(visit.key),
    label,
    rules,
  )
}

fn main() {
  audit([Account { code: (1, "a") }], Rules {})
  rolling_audit([Account { code: (1, "a") }], Rules {})
}
END

stet prove --thorough
