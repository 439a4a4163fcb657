// This file is only here for its proofs, and the package's users can't import it.
//
// Generic code is proved for the types and functions that the package gives it. So this gives
// each walk a caller of whom nothing is known. Its nodes, keys and values are ids, which could
// stand for anything, and its trees may be endless, or change while they're walked.
import ./lockstep { Choice, Decision, Held, Outcome, Rules, Visit }

pub data NodeId { id: Int }
pub data KeyId { id: Int }
pub data ValueId { id: Int }
pub data FinalId { id: Int }
pub data Failure { id: Int }

pub port Caller {
  key(node: NodeId) -> KeyId fails Failure
  is_branch(node: NodeId) -> Bool fails Failure
  children(node: NodeId) -> List<NodeId> fails Failure
  visit(held: List<Held<NodeId>>, depth: Size) -> Decision<ValueId> fails Failure
  close(value: ValueId) -> Choice<FinalId> fails Failure
}

// ## What both walks promise
// These are about the calls that really arrive, whichever way a walk makes them.

// Nothing but `close` is called after a stop. That's claimed before each other call, since one
// claim about all that comes after a stop is too slow to prove of a rolling walk.
spec fn has_not_stopped() -> Bool { Caller.visit never returned :stop }

// The node is a branch of the latest visit, which said `:combine` and was above any depth limit.
spec fn may_request(node: NodeId, rules: Rules) -> Bool {
  last Caller.visit(held, depth) returned :combine(_)
    and (any each in held { each.node == node and each.is_branch })
    and if rules.depth_limit is some(limit) { depth < limit }
}

spec fn may_visit(depth: Size, rules: Rules) -> Bool {
  if rules.depth_limit is some(limit) { depth <= limit }
}

// ## The callers

pub fn walk_for_any_caller(take roots: List<NodeId>, rules: Rules) -> Outcome<KeyId, ValueId> {
  claim before Caller.key(_) { has_not_stopped() }
  claim before Caller.is_branch(_) { has_not_stopped() }
  claim before Caller.children(node) { has_not_stopped() and may_request(node, rules) }
  claim before Caller.visit(_, depth) { has_not_stopped() and may_visit(depth, rules) }

  lockstep.walk(
    roots,
    node => Caller.key(node),
    node => Caller.is_branch(node),
    node => Caller.children(node),
    visit => Caller.visit(visit.held, visit.path.size),
    rules,
  )
}

pub fn roll_for_any_caller(take roots: List<NodeId>, rules: Rules) -> Outcome<KeyId, FinalId> {
  claim before Caller.key(_) { has_not_stopped() }
  claim before Caller.is_branch(_) { has_not_stopped() }
  claim before Caller.children(node) { has_not_stopped() and may_request(node, rules) }
  claim before Caller.visit(_, depth) { has_not_stopped() and may_visit(depth, rules) }

  // Nothing is closed after a failure.
  claim after Caller.key(_) failed _ { Caller.close never called }
  claim after Caller.is_branch(_) failed _ { Caller.close never called }
  claim after Caller.children(_) failed _ { Caller.close never called }
  claim after Caller.visit(_, _) failed _ { Caller.close never called }
  claim after Caller.close(_) failed _ { Caller.close never called }

  lockstep.rolling_walk(
    roots,
    node => Caller.key(node),
    node => Caller.is_branch(node),
    node => Caller.children(node),
    visit => Caller.visit(visit.held, visit.path.size),
    closing => Caller.close(closing.value),
    rules,
  )
}

// Some claims are only about functions that have no effects, so this caller's have none. Each line
// says what to decide there.
pub data Line { name: Text, decision: Decision<List<Int?>>, is_branch: Bool, parts: List<Line> }

fn decide(visit: Visit<Text, Line>) -> Decision<List<Int?>> {
  visit.nodes(0).first()?.decision else :skip
}

pub fn walk_without_effects(take roots: List<Line>, rules: Rules) -> Outcome<Text, List<Int?>> {
  lockstep.walk(roots, line => line.name, line => line.is_branch, line => line.parts, decide, rules)
}
