// The heap's objects, the links between them, and the tracing that finds the dead ones.
//
// An object keeps its index for life. Its links are a run in one shared list, and the runs are in
// order of allocation, so a collection closes the gaps by sliding them down. The young
// objects are the last in that order, so a young collection only walks the end of it.
//
// proofs/graph.stet says what makes a graph valid. The methods that need that are internal and not
// pub, because every program that uses this package would have to prove a pub one's requirement.
part proofs/graph

import ./reach { Node }

// Object 0 is what an empty link points to. It's always marked, so tracing needs no test for it.
const nothing: u32 = 0

// A link's top bit says that it's in the remembered list, and the others are its target's index.
const remembered_bit: u32 = 0x8000_0000

// A resource's id has to be less than this.
pub const no_resource: u32 = 0xffff_ffff

const max_objects = 0x7fff_ffff
const max_links = 0xffff_ffff

// An index that reaches this generation is never used again, since starting over at 0 would revive
// its old handles.
const last_generation: u32 = 0xffff_ffff

// Refers to an object of the collector that it came from. Once the object has been collected, the
// handle never refers to anything again.
pub type Handle { internal readonly index: u32, generation: u32 }

Handle is Equal

// A young collection looks only at objects that have survived fewer than two collections.
pub type Scope = young | full

// An amount of memory or of a resource, in its young and old parts. A resource may be empty, so the
// amount doesn't say whether anything is old.
pub data Load { young: Int, old: Int, has_old: Bool }

pub const no_load = Load { young: 0, old: 0, has_old: false }

pub fn Load.plus(self, other: Load) -> Load {
  Load { young: @young + other.young, old: @old + other.old, has_old: @has_old or other.has_old }
}

pub fn Load.add(edit self, amount: Int, is_old: Bool) {
  if is_old {
    @old += amount
    @has_old = true
  } else {
    @young += amount
  }
}

// No object is empty, so their amount does say whether any is old.
fn object_load(young: Int, old: Int) -> Load { Load { young, old, has_old: old > 0 } }

// It takes two collections to grow old. If it took one, the picture being worked on would grow old
// at every collection, and only a full one would get it back.
type Age = new | survivor | old

// Old objects stay marked between collections, which is what stops a young one from tracing them.
type Object {
  generation: u32 = 0,
  holds: u32 = 0,
  first_link: u32 = 0,
  link_count: u32 = 0,
  resource: u32 = no_resource,
  age: Age = :new,
  is_marked: Bool = false,
  is_in_use: Bool = false,
  // Its position in order.
  rank: ProofOnly<Int> = proof_only(0),
}

type LinkSlot { owner: u32, slot: u32 }

// What a collection did. The loads go by the ages that the objects had when it began.
pub data Swept {
  freed: Load = no_load,
  survived: Load = no_load,
  // A resource's id, once for each view of it that died.
  died: List<u32> = [],
  // The same, for just the views that were old.
  died_old: List<u32> = [],
}

pub type Graph {
  objects: List<Object>,
  vacant: List<u32> = [],
  links: List<u32> = [],
  // The objects in use, oldest first.
  order: List<u32> = [],
  // How many items at the start of order, and of links, belong to old objects.
  old_count: Size = 0,
  old_link_count: Size = 0,
  // Every link from an old object to a young one is here, once.
  remembered: List<LinkSlot> = [],
  // The marked objects whose links haven't been followed yet. It's kept to reuse its memory.
  unscanned: List<u32> = [],
  // A full collection has run and nothing has been let go since, so another would find nothing.
  pub readonly is_settled: Bool = false,
  // The holds and links that the caller has made, by index. A collection never changes it.
  pub readonly nodes: ProofOnly<List<Node>>,
}
  claim every method except [collect] {
    if @is_settled { old @is_settled }
  }

pub fn Graph.new() -> Graph {
  claim result.is_valid() and not result.is_settled
  claim every id in 0..no_resource { result.view_count(id) == 0 }

  Graph {
    objects: [Object { age: :old, is_marked: true }],
    nodes: proof_only([Node { is_held: false, targets: [] }]),
  }
}

pub fn Graph.count(self) -> Size { @order.size }

// About how many bytes an object takes, with its place in order and a small value, and a link.
const object_bytes = 32
const link_bytes = 4

pub fn Graph.load(self) -> Load {
  Load {
    young: (@order.size - @old_count) * object_bytes + (@links.size - @old_link_count) * link_bytes,
    old: @old_count * object_bytes + @old_link_count * link_bytes,
    has_old: @old_count > 0,
  }
}

pub fn Graph.has(self, handle: Handle) -> Bool {
  @objects.get(handle.index) is some(object)
    and object.is_in_use
    and object.generation == handle.generation
}

// Returns a new object, which is held once and whose links are empty.
internal inline fn Graph.allocate(edit self, link_count: u32, resource: u32? = none) -> Handle {
  proved require @is_valid()
  claim @is_valid() and @keeps_reachable(old self)
  claim @is_reachable(result) and @holds(result) == 1 and not (old self).is_in_use(result.index)
  claim @resource(result) == resource
  claim every id in 0..no_resource {
    @view_count(id) == (old self).view_count(id) + Int(resource is some(viewed) and viewed == id)
  }

  if resource == no_resource { panic("the heap has no room for more resources") }
  if @links.size + link_count > max_links { panic("the heap has no room for more links") }
  index = @vacant.pop() else { @add_object() }
  generation = @objects[index].generation
  @objects[index] = Object {
    generation,
    holds: 1,
    first_link: u32(@links.size),
    link_count,
    resource: resource else no_resource,
    is_in_use: true,
    rank: proof_only(@order.size),
  }

  @nodes = proof_only(
    @nodes.with_item_at(index, Node {
      is_held: true,
      targets: range_list(0, link_count).map(_ => 0),
    })
  )

  // For a few links, pushing is quicker than the call that grow_by makes.
  if link_count <= 8 {
    for _ in 0..link_count { @links.push(nothing) }
  } else {
    @links.grow_by(link_count, nothing)
  }

  @order.push(index)
  proof reachable_is_in_use(old self)
  proof reach.stays_reachable(old @nodes, @nodes)
  proof reach.held_is_reachable(@nodes, index)
  Handle { index, generation }
}

fn Graph.add_object(edit self) -> u32 {
  if @objects.size > max_objects { panic("the heap has no room for more objects") }
  @objects.push(Object {})
  @nodes = proof_only(@nodes + [Node { is_held: false, targets: [] }])
  u32(@objects.size - 1)
}

internal fn Graph.hold(edit self, handle: Handle) {
  require @has(handle)
  proved require @is_valid()
  claim @is_valid() and @is_reachable(handle)
  claim @has_changed_only_holds(old self, handle, 1) and @has_same_views(old self)

  @objects[handle.index].holds += 1
  @nodes = proof_only(with_hold(@nodes, handle.index, true))
  proof reach.stays_reachable(old @nodes, @nodes)
}

internal fn Graph.drop(edit self, handle: Handle) {
  require @has(handle)
  proved require @is_valid()
  claim @is_valid()
  claim @has_changed_only_holds(old self, handle, -1) and @has_same_views(old self)
  claim if @objects[handle.index].holds == 0 { not @is_settled }

  edit object = @objects[handle.index]
  if object.holds == 0 { panic("an object was dropped more often than it was held") }
  object.holds -= 1
  if object.holds > 0 { return }
  @is_settled = false
  @nodes = proof_only(with_hold(@nodes, handle.index, false))
}

// The id of the resource that the object is a view of.
pub fn Graph.resource(self, handle: Handle) -> u32? {
  require @has(handle)
  claim if result is some(viewed) { viewed < no_resource and @view_count(viewed) > 0 }

  id = @objects[handle.index].resource
  if id == no_resource { none } else { id }
}

pub fn Graph.link_count(self, handle: Handle) -> u32 {
  require @has(handle)

  @objects[handle.index].link_count
}

internal fn Graph.link(self, from: Handle, slot: Int) -> Handle? {
  require @has(from), 0 <= slot < @link_count(from)
  proved require @is_valid()
  claim (result?.index else nothing) == @nodes[from.index].targets[slot]
  claim if result is some(to) {
    @has(to) and if @is_reachable(from) { @is_reachable(to) }
  }

  index = target_of(@links[@objects[from.index].first_link + slot])
  prove if index != nothing and @is_reachable(from) { reach.is_reachable(@nodes, index) } by {
    reach.target_is_reachable(@nodes, from.index, index)
  }

  if index == nothing { none } else { Handle { index, generation: @objects[index].generation } }
}

internal fn Graph.set_link(edit self, from: Handle, slot: Int, to: Handle?) {
  require @has(from), 0 <= slot < @link_count(from)
  require if to is some(target) { @has(target) }
  proved require @is_valid()
  claim @is_valid()
  claim @has_changed_only_link(old self, from, slot, to)

  index = to?.index else nothing
  at = @objects[from.index].first_link + slot
  replaced = target_of(@links[at])
  if replaced != nothing and replaced != index { @is_settled = false }
  @links[at] = index | (@links[at] & remembered_bit)
  @nodes = proof_only(with_link(@nodes, from.index, slot, index))
  prove if @is_settled { @has_no_garbage() } by { reach.stays_reachable(old @nodes, @nodes) }
  if @objects[from.index].age is :old and @objects[index].age is not :old {
    @remember(LinkSlot { owner: from.index, slot: u32(slot) })
  }
}

fn target_of(link: u32) -> u32 { link & ~remembered_bit }

fn Graph.position(self, place: LinkSlot) -> Int {
  Int(@objects[place.owner].first_link) + place.slot
}

fn Graph.remember(edit self, place: LinkSlot) {
  proved require @has_indexes() and @has_runs() and @has_links()
  proved require @is_in_use(place.owner) and place.slot < @objects[place.owner].link_count
  claim @has_links() and @links.size == old @links.size
  claim only_adds(old @remembered, @remembered, @objects, place.owner)
  claim is_listed(@remembered, place.owner, place.slot)

  at = @position(place)
  if (@links[at] & remembered_bit) != 0 { return }
  @links[at] |= remembered_bit
  @remembered.push(place)
}

// Frees every object in scope that no held object leads to. A young collection takes it that all
// the old objects are alive. The result reuses the spare list's memory.
internal fn Graph.collect(edit self, scope: Scope, take spare: List<u32> = []) -> ignorable Swept {
  proved require @is_valid()
  claim @is_valid() and @keeps_reachable(old self) and @has_only_freed(old self)
  claim @is_settled == (scope is :full or old @is_settled)
  claim if scope is :full { @has_no_garbage() }
  claim @has_lost_views(old self, result.died)

  before = @load()
  if scope is :full {
    @mark_held(0)
  } else {
    @mark_held(@old_count)
    @mark_remembered()
  }

  @trace()

  // So the sweep of a full collection keeps no garbage.
  prove if scope is :full { @marks_only_reachable() }
  @prune_remembered()
  if scope is :full {
    @old_count = 0
    @old_link_count = 0
    @is_settled = true
  }

  proof same_view_counts(old self, self)
  var swept = @sweep(spare)
  swept.freed = object_load(swept.freed.young, swept.freed.old)
  swept.survived = object_load(before.young - swept.freed.young, before.old - swept.freed.old)

  // A young collection adds no garbage to a heap that had none.
  prove @has_only_freed(old self) and if @is_settled { @has_no_garbage() }
  proof reachable_is_in_use(self)
  swept
}

fn Graph.mark_held(edit self, start: Size) {
  proved require @is_valid() and (start == 0 or start == @old_count)
  claim only_marks_differ(old @objects, @objects) and @is_marking()
  claim every index, object in @objects {
    if object.is_in_use {
      object.is_marked == (object.rank < start or object.holds > 0)
        and if object.is_marked and object.rank >= start { @is_traced(index) }
    }
  }

  for at in start..@order.size {
    invariant every index, object in @objects {
      if object.is_in_use and start <= object.rank < at {
        object.is_marked == (object.holds > 0)
          and if object.is_marked and object.link_count > 0 { @unscanned.has(u32(index)) }
      } else {
        object.is_marked == (old @objects)[index].is_marked
      }
    }

    invariant every index in @unscanned { @objects[index].rank < at }

    index = @order[at]
    edit object = @objects[index]
    object.is_marked = object.holds > 0
    if object.is_marked and object.link_count > 0 { @unscanned.push(index) }
  }
}

fn Graph.mark_remembered(edit self) {
  proved require @is_marking()
  claim @is_marking() and @has_marked_more(old self)
  claim every place in @remembered { @is_marked(@target(place)) }

  for at in 0..@remembered.size { @mark(target_of(@links[@position(@remembered[at])])) }
}

fn Graph.trace(edit self) {
  proved require @is_marking() and @is_all_traced()
  claim @is_marking() and @is_all_traced() and @unscanned.is_empty()
  claim marks_only_grew(old @objects, @objects)
  claim if (old self).marks_only_reachable() { @marks_only_reachable() }

  while @unscanned.pop() is some(index) {
    invariant @is_marking() and @is_all_traced() and marks_only_grew(old @objects, @objects)

    @scan(index)
  }
}

inline fn Graph.scan(edit self, index: u32) {
  proved require @is_marking() and @is_in_use(index) and @is_marked(index)
  claim @is_marking() and @has_marked_more(old self)
  claim every target in @nodes[index].targets { @is_marked(target) }
  claim if (old self).marks_only_reachable() { @marks_only_reachable() }

  first = Int(@objects[index].first_link)
  for slot in 0..@objects[index].link_count {
    // Each target that gets marked is left waiting to be scanned in its turn.
    invariant @is_marking() and @has_marked_more(old self)

    target = target_of(@links[first + slot])
    prove if target != nothing and reach.is_reachable(@nodes, index) {
      reach.is_reachable(@nodes, target)
    } by {
      reach.target_is_reachable(@nodes, index, target)
    }

    @mark(target)
  }
}

inline fn Graph.mark(edit self, index: u32) {
  proved require @is_marking() and (index == nothing or @is_in_use(index))
  claim @is_marking() and @has_marked_more(old self) and @is_marked(index)
  claim every other, object in @objects {
    other == index or object.is_marked == (old @objects)[other].is_marked
  }

  edit object = @objects[index]
  if object.is_marked { return }
  object.is_marked = true
  if object.link_count > 0 { @unscanned.push(index) }
}

// Keeps just the links that will still lead from an old object to a young one after the sweep.
fn Graph.prune_remembered(edit self) {
  proved require @has_layout() and @remembers_young_targets()
  claim @has_layout() and @links.size == old @links.size
  claim @remembers_new_targets(@objects)
  claim every place in @remembered { @is_marked(place.owner) }

  var kept = 0
  for at in 0..@remembered.size {
    invariant @remembered[at..] == (old @remembered)[at..]
    invariant @remembered[..kept]
      == (old @remembered)[..at].filter(place => @stays_remembered(place))
    invariant every index, object in @objects {
      if object.is_in_use {
        every slot, target in @nodes[index].targets {
          is_link(
            @links[object.first_link + slot],
            target,
            is_listed(old @remembered, index, slot)
              and (not is_listed((old @remembered)[..at], index, slot)
                or (object.is_marked and @age(target) is :new)),
          )
        }
      }
    }

    place = @remembered[at]
    position = @position(place)
    target = target_of(@links[position])
    if @objects[place.owner].is_marked and @objects[target].age is :new {
      @remembered[kept] = place
      kept += 1
    } else {
      @links[position] = target
    }
  }

  @remembered.truncate(kept)
}

// Frees the unmarked objects from old_count on, and ages the others.
fn Graph.sweep(edit self, take spare: List<u32>) -> Swept {
  proved require @is_ready_to_sweep()
  claim @is_well_formed() and @objects.size == old @objects.size
  claim every index, object in old @objects { is_swept(object, @objects[index]) }
  claim @has_lost_views(old self, result.died)

  var swept = Swept { died: spare }
  swept.died.clear()
  var kept: Int = @old_count, links_end: Int = @old_link_count
  for at in kept..@order.size {
    // Sliding a run down harms no other, so the links are right after every step.
    invariant @has_indexes() and @has_runs() and @has_links()
    invariant @has_swept_objects(old self, at)
    invariant @has_swept_order(old self, at, kept)
    invariant @has_swept_links(old self, at, links_end)
    invariant @remembers_only_old_owners() and @remembers_new_targets(old @objects)
    invariant every place in @remembered { @is_marked(place.owner) }

    // Each view that has been freed is on the list that the ledger will get.
    invariant @has_lost_views(old self, swept.died)

    index = @order[at]
    edit object = @objects[index]
    if not object.is_marked {
      if object.resource != no_resource {
        swept.died.push(object.resource)
        if object.age is :old { swept.died_old.push(object.resource) }
      }

      bytes = object_bytes + Int(object.link_count) * link_bytes
      if object.age is :old { swept.freed.old += bytes } else { swept.freed.young += bytes }
      object.is_in_use = false
      object.generation += 1
      if object.generation < last_generation { @vacant.push(index) }
      continue
    }

    if object.first_link != links_end {
      @links.copy_items(object.first_link, links_end, object.link_count)
      object.first_link = u32(links_end)
    }

    links_end += object.link_count
    object.rank = proof_only(kept)
    @order[kept] = index
    kept += 1
    if object.age is :new {
      object.age = :survivor
      continue
    }

    @old_count = kept
    @old_link_count = links_end
    if object.age is :old { continue }
    object.age = :old
    @remember_new_targets(index)
  }

  @order.truncate(kept)
  @links.truncate(links_end)
  swept
}

// The sweep reaches the new objects last, so here they're exactly the ones that will stay young.
fn Graph.remember_new_targets(edit self, index: u32) {
  proved require @has_indexes() and @has_runs() and @has_links() and @is_in_use(index)
  claim @has_links() and @links.size == old @links.size
  claim only_adds(old @remembered, @remembered, @objects, index)
  claim every slot, target in @nodes[index].targets {
    if @age(target) is :new { is_listed(@remembered, index, slot) }
  }

  for slot in 0..@objects[index].link_count {
    place = LinkSlot { owner: index, slot }
    if @objects[target_of(@links[@position(place)])].age is :new { @remember(place) }
  }
}

// The claims that callers rely on are written in terms of these definitions.

pub spec fn Graph.is_in_use(self, index: Int) -> Bool {
  0 <= index < @objects.size and @objects[index].is_in_use
}

pub spec fn Graph.holds(self, handle: Handle) -> Int {
  if @has(handle) { @objects[handle.index].holds } else { 0 }
}

// The object is held, or a chain of links leads to it from one that is.
pub spec fn Graph.is_reachable(self, handle: Handle) -> Bool {
  @has(handle) and reach.is_reachable(@nodes, handle.index)
}

// Every object that was reachable still is, and has the same handle, holds, links and resource.
pub spec fn Graph.keeps_reachable(self, before: Graph) -> Bool {
  before.nodes.size == before.objects.size <= @objects.size == @nodes.size
    and every index, was in before.objects {
      if reach.is_reachable(before.nodes, index) {
        reach.is_reachable(@nodes, index)
          and @nodes[index] == before.nodes[index]
          and is_same_object(was, @objects[index])
          and @objects[index].holds == was.holds
      }
    }
}

// Nothing has been made or brought back, and no hold or link has changed.
pub spec fn Graph.has_only_freed(self, before: Graph) -> Bool {
  @nodes == before.nodes
    and @objects.size == before.objects.size
    and every index, object in @objects {
      if object.is_in_use { is_same_object(before.objects[index], object) }
    }
}

spec fn is_same_object(before: Object, after: Object) -> Bool {
  after.is_in_use == before.is_in_use
    and after.generation == before.generation
    and after.resource == before.resource
}

pub spec fn Graph.has_changed_only_holds(self, before: Graph, handle: Handle, change: Int) -> Bool {
  before.nodes.size == before.objects.size == @objects.size == @nodes.size
    and every index, was in before.objects {
      is_same_object(was, @objects[index])
        and @nodes[index].targets == before.nodes[index].targets
        and @objects[index].holds == was.holds + if index == handle.index { change } else { 0 }
    }
}

pub spec fn Graph.has_changed_only_link(
  self,
  before: Graph,
  from: Handle,
  slot: Int,
  to: Handle?,
) -> Bool {
  identical(@objects, before.objects)
    and @nodes == with_link(before.nodes, from.index, slot, to?.index else nothing)
}

pub spec fn Graph.has_no_garbage(self) -> Bool {
  every index, object in @objects {
    if object.is_in_use { reach.is_reachable(@nodes, index) }
  }
}

// How many of the objects that haven't been collected are views of this resource.
pub spec fn Graph.view_count(self, id: Int) -> Int {
  @objects.count(object => object.is_in_use and object.resource == id)
}

pub spec fn Graph.has_reachable_view(self, id: Int) -> Bool {
  any index, object in @objects {
    object.is_in_use and object.resource == id and reach.is_reachable(@nodes, index)
  }
}

pub spec fn Graph.has_same_views(self, before: Graph) -> Bool {
  every id in 0..no_resource { @view_count(id) == before.view_count(id) }
}

// The list has a resource's id once for each view of it that has gone.
pub spec fn Graph.has_lost_views(self, before: Graph, died: [u32]) -> Bool {
  every id in 0..no_resource {
    @view_count(id) + died.count(each => each == id) == before.view_count(id)
  }
}
