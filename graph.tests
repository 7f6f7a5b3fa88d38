import random

test "a cycle lives while one of its objects is held, and then dies" {
  var graph = Graph.new()
  a = graph.allocate(1)
  b = graph.allocate(1)
  graph.set_link(a, 0, b)
  graph.set_link(b, 0, a)
  graph.drop(b)
  graph.collect(:full)
  expect graph.link(a, 0) == b and graph.link(b, 0) == a

  graph.drop(a)
  graph.collect(:full)
  expect not graph.has(a) and not graph.has(b) and graph.count() == 0
}

test "a steady turnover of objects needs no more memory" {
  var graph = Graph.new()
  for _ in 0..100 {
    graph.drop(graph.allocate(3))
    graph.collect(:full)
  }

  expect graph.objects.size == 2 and graph.links.is_empty()
}

// Linking to such a handle would leave a link to whatever takes that index next.
test "another graph's handle never refers to a vacant index" {
  var graph = Graph.new(), other = Graph.new()
  graph.drop(graph.allocate(0))
  graph.collect(:full)
  other.drop(other.allocate(0))
  other.collect(:full)
  expect not graph.has(other.allocate(0))
}

fn grow_old(edit graph: Graph) {
  graph.collect(:young)
  graph.collect(:young)
}

test "only a full collection frees an object that has survived two" {
  var graph = Graph.new()
  elder = graph.allocate(0)
  graph.collect(:young)
  survivor = graph.allocate(0)
  graph.collect(:young)
  graph.drop(elder)
  graph.drop(survivor)
  graph.collect(:young)
  expect graph.has(elder) and not graph.has(survivor)
  graph.collect(:full)
  expect not graph.has(elder)
}

test "an old object's link keeps a young one alive, and is remembered only once" {
  var graph = Graph.new()
  album = graph.allocate(1)
  grow_old(edit graph)
  photo = graph.allocate(0)
  for _ in 0..10 {
    graph.set_link(album, 0, none)
    graph.set_link(album, 0, photo)
  }

  graph.drop(photo)
  expect graph.remembered.size == 1
  grow_old(edit graph)
  expect graph.has(photo) and graph.remembered.is_empty()
}

test "a link is remembered if its owner grows old before its target" {
  var graph = Graph.new()
  album = graph.allocate(1)
  graph.collect(:young)
  photo = graph.allocate(0)
  graph.set_link(album, 0, photo)
  graph.drop(photo)
  graph.collect(each(Scope.all))
  graph.collect(:young)
  expect graph.has(photo)
}

// No generated test would get this far, so it starts just short of the limit.
test "an index is retired before its generation can wrap around" {
  var graph = Graph.new()
  graph.drop(graph.allocate(0))
  graph.collect(:full)
  graph.objects[1].generation = last_generation - 1
  graph.drop(graph.allocate(0))
  graph.collect(:full)
  expect graph.allocate(0).index == 2
}

// The plain version never reuses a position, and its links are positions in its own list.
data PlainObject {
  handle: Handle,
  holds: Int = 1,
  links: List<Int?>,
  collections: Int = 0,
  is_freed: Bool = false,
}

fn plain_collect(edit objects: List<PlainObject>, scope: Scope) {
  var reached = objects.map(object => {
    object.holds > 0 or (scope is :young and object.collections >= 2 and not object.is_freed)
  })

  for _ in objects {
    for at, object in objects {
      for link in object.links {
        if reached[at] and link is some(target) { reached[target] = true }
      }
    }
  }

  for at in 0..objects.size {
    objects[at].is_freed = not reached[at]
    objects[at].collections += 1
  }
}

// What the objects that pass the test weigh, by their age.
fn plain_load(objects: [PlainObject], is_counted: fn(Int) -> Bool) -> Load {
  var load = no_load
  for at, object in objects {
    if object.is_freed or not is_counted(at) { continue }
    bytes = 32 + 4 * object.links.size
    if object.collections >= 2 { load.old += bytes } else { load.young += bytes }
    if object.collections >= 2 { load.has_old = true }
  }

  load
}

fn expect_same(graph: Graph, objects: [PlainObject]) {
  expect graph.load() == plain_load(objects, _ => true)
  expect graph.count() == objects.count(object => not object.is_freed)
  for object in objects {
    expect graph.has(object.handle) == not object.is_freed
    if object.is_freed { continue }
    expect graph.link_count(object.handle) == object.links.size
    for slot, link in object.links {
      expect graph.link(object.handle, slot) == link.map(target => objects[target].handle)
    }
  }
}

fn random_step(edit rng: random.Rng, edit graph: Graph, edit objects: List<PlainObject>) {
  in_use = List.filled_by(objects.size, at => at).filter(at => not objects[at].is_freed)
  choice = rng.below(20)
  if choice < 4 or in_use.is_empty() {
    link_count = if rng.below(16) == 0 { 9 } else { rng.below(4) }
    handle = graph.allocate(u32(link_count))
    objects.push(PlainObject { handle, links: List<Int?>.filled(link_count, none) })
    return
  }

  at = in_use[rng.below(in_use.size)]
  handle = objects[at].handle
  match choice {
    4 => {
      graph.hold(handle)
      objects[at].holds += 1
    }
    5..=11 => if objects[at].holds > 0 {
      graph.drop(handle)
      objects[at].holds -= 1
    }
    12..=17 => if not objects[at].links.is_empty() {
      slot = rng.below(objects[at].links.size)
      target = in_use.get(rng.below(in_use.size + 1))
      graph.set_link(handle, slot, target.map(other => objects[other].handle))
      objects[at].links[slot] = target
    }
    else => {
      scope: Scope = if rng.below(4) == 0 { :full } else { :young }
      before = copy objects
      plain_collect(edit objects, scope)
      swept = graph.collect(scope)
      expect swept.freed == plain_load(before, other => objects[other].is_freed)
      expect swept.survived == plain_load(before, other => not objects[other].is_freed)
    }
  }
}

test "it frees exactly what a plain search can't reach" (seed: u32) {
  var rng = random.new(seed), graph = Graph.new(), objects = List<PlainObject>()
  for _ in 0..200 {
    random_step(edit rng, edit graph, edit objects)
    expect_same(graph, objects)
  }
}
