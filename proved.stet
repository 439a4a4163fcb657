// This file is only here for its proofs, and the package's users can't import it.
//
// Generic code is proved for the types and functions that the package gives it. So this gives
// each walk a caller of whom nothing is known. Its nodes, keys and values are ids, which could
// stand for anything, and its trees may be endless, or change while they're walked.
import ./lockstep { Choice, Decision, Held, Outcome, Rules, Visit }

pub data NodeId { id: Int }
pub data KeyId { id: Int }
pub data ValueId { id: Int }
pub data FinalId { id: Int }
pub data Failure { id: Int }

pub port Caller {
  key(node: NodeId) -> KeyId fails Failure
  is_branch(node: NodeId) -> Bool fails Failure
  children(node: NodeId) -> List<NodeId> fails Failure
  visit(held: List<Held<NodeId>>, depth: Size) -> Decision<ValueId> fails Failure
  close(value: ValueId) -> Choice<FinalId> fails Failure
}

pub fn walk_for_any_caller(take roots: List<NodeId>, rules: Rules) -> Outcome<KeyId, ValueId> {
  // These are about the calls that really arrive, whichever way the walk makes them.
  claim before Caller.children(node) {
    last Caller.visit(held, _) returned :combine(_)
      and any each in held { each.node == node and each.is_branch }
  }

  // No node deeper than the limit is visited or requested.
  claim before Caller.visit(_, depth) {
    if rules.depth_limit is some(limit) { depth <= limit }
  }

  claim before Caller.children(_) {
    last Caller.visit(_, depth) returned _ and if rules.depth_limit is some(limit) { depth < limit }
  }

  claim after Caller.visit(_, _) returned :stop {
    not (Caller.key called
      or Caller.is_branch called
      or Caller.children called
      or Caller.visit called)
  }

  lockstep.walk(
    roots,
    node => Caller.key(node),
    node => Caller.is_branch(node),
    node => Caller.children(node),
    visit => Caller.visit(visit.held, visit.path.size),
    rules,
  )
}

pub fn roll_for_any_caller(take roots: List<NodeId>, rules: Rules) -> Outcome<KeyId, FinalId> {
  claim before Caller.children(node) {
    last Caller.visit(held, _) returned :combine(_)
      and any each in held { each.node == node and each.is_branch }
  }

  // No node deeper than the limit is visited or requested.
  claim before Caller.visit(_, depth) {
    if rules.depth_limit is some(limit) { depth <= limit }
  }

  claim before Caller.children(_) {
    last Caller.visit(_, depth) returned _ and if rules.depth_limit is some(limit) { depth < limit }
  }

  // Nothing but `close` is called after a stop.
  claim before Caller.key(_) { Caller.visit never returned :stop }
  claim before Caller.is_branch(_) { Caller.visit never returned :stop }
  claim before Caller.children(_) { Caller.visit never returned :stop }
  claim before Caller.visit(_, _) { Caller.visit never returned :stop }

  // Nothing is closed after a failure.
  claim after Caller.key(_) failed _ { Caller.close never called }
  claim after Caller.is_branch(_) failed _ { Caller.close never called }
  claim after Caller.children(_) failed _ { Caller.close never called }
  claim after Caller.visit(_, _) failed _ { Caller.close never called }
  claim after Caller.close(_) failed _ { Caller.close never called }

  lockstep.rolling_walk(
    roots,
    node => Caller.key(node),
    node => Caller.is_branch(node),
    node => Caller.children(node),
    visit => Caller.visit(visit.held, visit.path.size),
    closing => Caller.close(closing.value),
    rules,
  )
}

// Some claims are only about functions that have no effects, so this caller's have none. Each line
// says what to decide there.
pub data Line { name: Text, decision: Decision<List<Int?>>, is_branch: Bool, parts: List<Line> }

fn decide(visit: Visit<Text, Line>) -> Decision<List<Int?>> {
  visit.nodes(0).first()?.decision else :skip
}

pub fn walk_without_effects(take roots: List<Line>, rules: Rules) -> Outcome<Text, List<Int?>> {
  lockstep.walk(roots, line => line.name, line => line.is_branch, line => line.parts, decide, rules)
}
