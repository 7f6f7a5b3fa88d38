import random

test "a cycle lives while one of its objects is held, and then dies" {
  var graph = Graph.new()
  a = graph.allocate(1)
  b = graph.allocate(1)
  graph.set_link(a, 0, b)
  graph.set_link(b, 0, a)
  graph.drop(b)
  graph.collect()
  expect graph.link(a, 0) == b and graph.link(b, 0) == a

  graph.drop(a)
  graph.collect()
  expect not graph.has(a) and not graph.has(b) and graph.count() == 0
}

test "a steady turnover of objects needs no more memory" {
  var graph = Graph.new()
  for _ in 0..100 {
    graph.drop(graph.allocate(3))
    graph.collect()
  }

  expect graph.objects.size == 2 and graph.links.is_empty()
}

// No generated test would get this far, so it starts just short of the limit.
test "an index is retired before its generation can wrap around" {
  var graph = Graph.new()
  graph.drop(graph.allocate(0))
  graph.collect()
  graph.objects[1].generation = last_generation - 1
  graph.drop(graph.allocate(0))
  graph.collect()
  expect graph.allocate(0).index == 2
}

// The plain version never reuses a position, and its links are positions in its own list.
data PlainObject { handle: Handle, holds: Int = 1, links: List<Int?>, is_freed: Bool = false }

fn plain_collect(edit objects: List<PlainObject>) {
  var reached = objects.map(object => object.holds > 0)
  for _ in objects {
    for at, object in objects {
      for link in object.links {
        if reached[at] and link is some(target) { reached[target] = true }
      }
    }
  }

  for at in 0..objects.size { objects[at].is_freed = not reached[at] }
}

fn expect_same(graph: Graph, objects: [PlainObject]) {
  expect graph.count() == objects.count(object => not object.is_freed)
  for object in objects {
    expect graph.has(object.handle) == not object.is_freed
    if object.is_freed { continue }
    expect graph.link_count(object.handle) == object.links.size
    for slot, link in object.links {
      expect graph.link(object.handle, slot) == link.map(target => objects[target].handle)
    }
  }
}

fn random_step(edit rng: random.Rng, edit graph: Graph, edit objects: List<PlainObject>) {
  in_use = List.filled_by(objects.size, at => at).filter(at => not objects[at].is_freed)
  choice = rng.below(20)
  if choice < 4 or in_use.is_empty() {
    link_count = rng.below(4)
    handle = graph.allocate(u32(link_count))
    objects.push(PlainObject { handle, links: List<Int?>.filled(link_count, none) })
    return
  }

  at = in_use[rng.below(in_use.size)]
  handle = objects[at].handle
  match choice {
    4 => {
      graph.hold(handle)
      objects[at].holds += 1
    }
    5..=11 => if objects[at].holds > 0 {
      graph.drop(handle)
      objects[at].holds -= 1
    }
    12..=17 => if not objects[at].links.is_empty() {
      slot = rng.below(objects[at].links.size)
      target = in_use.get(rng.below(in_use.size + 1))
      graph.set_link(handle, slot, target.map(other => objects[other].handle))
      objects[at].links[slot] = target
    }
    else => {
      graph.collect()
      plain_collect(edit objects)
    }
  }
}

test "it frees exactly what a plain search can't reach" (seed: u32) {
  var rng = random.new(seed), graph = Graph.new(), objects = List<PlainObject>()
  for _ in 0..200 {
    random_step(edit rng, edit graph, edit objects)
    expect_same(graph, objects)
  }
}
