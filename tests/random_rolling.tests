// Rolling walks of random trees, most of which are compared with the slow model.
import lockstep { Closing, Conflict, Decision, Outcome, Rules, Visit }
import ./helpers/generators { Roll, all_rules, random_limit, random_roll }
import ./helpers/outline { Node }
import ./helpers/recorder { Broken, Recorder, Route }
import ./helpers/rolling_model { RollModel }
import ./helpers/walk_model { Entry, Model }

fn Roll.walk(self, edit recorder: Recorder) -> Outcome<Text, Route> {
  recorder.walk(@case.roots, visit => @decide(visit.path), @rules)
}

fn Roll.rolling_walk(self, edit recorder: Recorder) -> Outcome<Text, Text> {
  recorder.rolling_walk(
    @case.roots,
    visit => @decide(visit.path),
    closing => @choose(closing.path),
    @rules,
  )
}

fn expect_roll(roll: Roll) {
  var plain = Recorder {}, rolling = Recorder {}
  model = Model(roll.case, roll.rules)
  walked = roll.walk(edit plain) catch Conflict(conflict) {
    expect roll.rolling_walk(edit rolling) fails Conflict(same) and same == conflict
    expect rolling.calls == RollModel { roll, model, plain_calls: plain.calls }.calls(conflict.path)
    return
  }

  outcome = roll.rolling_walk(edit rolling)
  expected = RollModel { roll, model, plain_calls: plain.calls }
  tree = expected.tree([])
  expect rolling.calls == expected.calls(none)
  expect outcome == if walked is :stopped(_) { :stopped(tree) } else { :finished(tree) }
}

test "a rolling walk makes a plain walk's calls and the model's closings under all rules" (
  seed: u64,
) {
  for rules in all_rules() { expect_roll(random_roll(seed, rules)) }
}

test "a rolling walk with a depth limit agrees with the model under all rules" (seed: u64) {
  for rules in all_rules(random_limit(seed)) { expect_roll(random_roll(seed, rules)) }
}

test "a rolling walk fails with whichever call fails, and makes no more" (seed: u64) {
  roll = random_roll(seed, Rules { repeated_keys: :group })
  var whole = Recorder {}
  _ = roll.rolling_walk(edit whole)
  for failing_call in 0..whole.calls.size {
    var recorder = Recorder { failing_call }
    expect roll.rolling_walk(edit recorder) fails Broken { call: failing_call }
    expect recorder.calls == whole.calls[..failing_call + 1]
  }
}

// This states rule 10 without the rule for short trees.
test "a count of a tree's nodes is only too low where that tree is short" (seed: u64) {
  for rules in all_rules() + all_rules(random_limit(seed)) {
    roll = random_roll(seed, rules)
    entries = Model(roll.case, rules).entries
    _ = lockstep.rolling_walk(
      roll.case.roots,
      node => node.key,
      node => node.is_branch,
      node => node.children,
      visit => roll.count_nodes(visit),
      (closing: Closing<Text, List<Int>, List<Int>>) => :fold(checked_counts(closing, entries)),
      rules,
    ) catch _ {
      continue
    }
  }
}

fn Roll.count_nodes(self, visit: Visit<Text, Node>) -> Decision<List<Int>> {
  counts = List.filled_by(visit.tree_count, tree => Int(visit.nodes(tree).size))
  match @decide(visit.path) {
    :combine(_) => :combine(counts)
    :prune(_) => :prune(counts)
    :skip => :skip
    :stop => :stop
  }
}

fn checked_counts(closing: Closing<Text, List<Int>, List<Int>>, entries: [Entry]) -> List<Int> {
  beneath = entries.filter(entry => entry.path.first_items(closing.path.size) == closing.path)
  List.filled_by(closing.value.size, tree => {
    count = closing.value[tree] + closing.children.sum(child => child.value[tree])
    whole = beneath.count(entry => entry.tree == tree)
    expect if closing.short.has(tree) { count <= whole } else { count == whole }
    count
  })
}
