// What it means for an object to be reachable. The claims about collections are written in these
// terms, and nothing here is compiled.

// All that tracing cares about in an object: whether it's held, and the indexes that it links to.
pub spec data Node { is_held: Bool, targets: List<Int> }

// The object is held, or a chain of links leads to it from one that is.
pub spec fn is_reachable(nodes: [Node], index: Int) -> Bool {
  opaque

  any steps: Steps { is_within(nodes, index, steps.count) }
}

spec data Steps { count: Int }

spec fn is_within(nodes: [Node], index: Int, steps: Int) -> Bool {
  decreases max(steps, 0)

  is_held(nodes, index)
    or (steps > 0 and any from in 0..nodes.size {
      links_to(nodes, from, index) and is_within(nodes, from, steps - 1)
    })
}

pub spec fn is_held(nodes: [Node], index: Int) -> Bool {
  0 <= index < nodes.size and nodes[index].is_held
}

// An empty link's target is 0, which isn't an object.
pub spec fn links_to(nodes: [Node], from: Int, to: Int) -> Bool {
  0 <= from < nodes.size and to != 0 and nodes[from].targets.has(to)
}

// The set has every held object, and every object that one of its own links to.
pub spec fn is_closed(nodes: [Node], set: [Bool]) -> Bool {
  set.size == nodes.size and every from, node in nodes {
    (if node.is_held { set[from] })
      and if set[from] {
        every to in node.targets { to == 0 or (0 <= to < set.size and set[to]) }
      }
  }
}

pub proof fn held_is_reachable(nodes: [Node], index: Int) {
  require is_held(nodes, index)
  claim is_reachable(nodes, index)
}

pub proof fn target_is_reachable(nodes: [Node], from: Int, to: Int) {
  require is_reachable(nodes, from), links_to(nodes, from, to)
  claim is_reachable(nodes, to)

  prove every steps: Steps {
    if is_within(nodes, from, steps.count) { is_reachable(nodes, to) }
  } by {
    prove is_within(nodes, from, max(steps.count, 0))
    reached_in(nodes, to, Steps { count: max(steps.count, 0) + 1 })
  }
}

proof fn reached_in(nodes: [Node], index: Int, steps: Steps) {
  require is_within(nodes, index, steps.count)
  claim is_reachable(nodes, index)
}

// So a trace that ends on a closed set has missed nothing.
pub proof fn closed_has_reachable(nodes: [Node], set: [Bool], index: Int) {
  require is_closed(nodes, set), is_reachable(nodes, index)
  claim 0 <= index < set.size and set[index]

  prove every steps: Steps {
    if is_within(nodes, index, steps.count) { 0 <= index < set.size and set[index] }
  } by {
    closed_has_within(nodes, set, index, steps.count)
  }
}

proof fn closed_has_within(nodes: [Node], set: [Bool], index: Int, steps: Int) {
  require is_closed(nodes, set), is_within(nodes, index, steps)
  claim 0 <= index < set.size and set[index]
  decreases max(steps, 0)

  if not is_held(nodes, index) {
    prove every from in 0..nodes.size {
      if links_to(nodes, from, index) and is_within(nodes, from, steps - 1) { set[from] }
    } by {
      closed_has_within(nodes, set, from, steps - 1)
    }
  }
}

// No reachable object has lost its hold or its links.
pub spec fn lets_nothing_go(before: [Node], after: [Node]) -> Bool {
  before.size <= after.size and every index, node in before {
    if is_reachable(before, index) {
      (if node.is_held { after[index].is_held })
        and after[index].targets.size == node.targets.size
        and every slot, to in node.targets { to == 0 or after[index].targets[slot] == to }
    }
  }
}

pub proof fn stays_reachable(before: [Node], after: [Node]) {
  require lets_nothing_go(before, after)
  claim every index: Int {
    if is_reachable(before, index) { is_reachable(after, index) }
  } by {
    prove every steps: Steps {
      if is_within(before, index, steps.count) { is_reachable(after, index) }
    } by {
      within_stays_reachable(before, after, index, steps.count)
    }
  }
}

proof fn within_stays_reachable(before: [Node], after: [Node], index: Int, steps: Int) {
  require lets_nothing_go(before, after), is_within(before, index, steps)
  claim is_reachable(after, index)
  decreases max(steps, 0)

  if not is_held(before, index) {
    prove every from in 0..before.size {
      if links_to(before, from, index) and is_within(before, from, steps - 1) {
        is_reachable(after, index)
      }
    } by {
      within_stays_reachable(before, after, from, steps - 1)
      target_is_reachable(after, from, index)
    }
  }
}
