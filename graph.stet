// The heap's objects, the links between them, and the tracing that finds the dead ones.
//
// An object keeps its index for life. Its links are a run in one shared list, and the runs are in
// order of allocation, so a collection closes the gaps by sliding them down. The young
// objects are the last in that order, so a young collection only walks the end of it.

// Object 0 is what an empty link points to. It's always marked, so tracing needs no test for it.
const nothing: u32 = 0

// A link's top bit says that it's in the remembered list, and the others are its target's index.
const remembered_bit: u32 = 0x8000_0000

const no_resource: u32 = 0xffff_ffff

const max_objects = 0x7fff_ffff
const max_links = 0xffff_ffff

// An index that reaches this generation is never used again, since starting over at 0 would revive
// its old handles.
const last_generation: u32 = 0xffff_ffff

// Refers to an object of the collector that it came from. Once the object has been collected, the
// handle never refers to anything again.
pub type Handle { internal readonly index: u32, generation: u32 }

Handle is Equal

// A young collection looks only at objects that have survived fewer than two collections.
pub type Scope = young | full

// An amount of memory or of a resource, by the age of the objects that own it.
pub data Load { young: Int, old: Int }

// It takes two collections to grow old. If it took one, the picture being worked on would grow old
// at every collection, and only a full one would get it back.
type Age = new | survivor | old

// Old objects stay marked between collections, which is what stops a young one from tracing them.
type Object {
  generation: u32 = 0,
  holds: u32 = 0,
  first_link: u32 = 0,
  link_count: u32 = 0,
  resource: u32 = no_resource,
  age: Age = :new,
  is_marked: Bool = false,
  is_in_use: Bool = false,
}

type LinkSlot { owner: u32, slot: u32 }

// What a collection did. Each list has a resource's id once for each such view of it.
pub data Swept { freed: Load, died: List<u32> = [], promoted: List<u32> = [] }

pub type Graph {
  objects: List<Object>,
  vacant: List<u32> = [],
  links: List<u32> = [],
  // The objects in use, oldest first.
  order: List<u32> = [],
  // How many items at the start of order, and of links, belong to old objects.
  old_count: Size = 0,
  old_link_count: Size = 0,
  // Every link from an old object to a young one is here, once.
  remembered: List<LinkSlot> = [],
  // The marked objects whose links haven't been followed yet. It's kept to reuse its memory.
  unscanned: List<u32> = [],
  // A full collection has run and nothing has been let go since, so another would find nothing.
  pub readonly is_settled: Bool = false,
}
  claim every pub method except [collect] {
    if @is_settled { old @is_settled }
  }

pub fn Graph.new() -> Graph {
  claim not result.is_settled

  Graph { objects: [Object { age: :old, is_marked: true }] }
}

pub fn Graph.count(self) -> Size { @order.size }

// About how many bytes an object takes, with its place in order and a small value, and a link.
const object_bytes = 32
const link_bytes = 4

pub fn Graph.load(self) -> Load {
  Load {
    young: (@order.size - @old_count) * object_bytes + (@links.size - @old_link_count) * link_bytes,
    old: @old_count * object_bytes + @old_link_count * link_bytes,
  }
}

pub fn Graph.has(self, handle: Handle) -> Bool {
  @objects.get(handle.index) is some(object)
    and object.is_in_use
    and object.generation == handle.generation
}

// Returns a new object, which is held once and whose links are empty.
pub fn Graph.allocate(edit self, link_count: u32, resource: u32? = none) -> Handle {
  if @links.size + link_count > max_links { panic("the heap has no room for more links") }
  index = @vacant.pop() else { @add_object() }
  generation = @objects[index].generation
  @objects[index] = Object {
    generation,
    holds: 1,
    first_link: u32(@links.size),
    link_count,
    resource: resource else no_resource,
    is_in_use: true,
  }

  // For a few links, pushing is quicker than the call that grow_by makes.
  if link_count <= 8 {
    for _ in 0..link_count { @links.push(nothing) }
  } else {
    @links.grow_by(link_count, nothing)
  }

  @order.push(index)
  Handle { index, generation }
}

fn Graph.add_object(edit self) -> u32 {
  if @objects.size > max_objects { panic("the heap has no room for more objects") }
  @objects.push(Object {})
  u32(@objects.size - 1)
}

pub fn Graph.hold(edit self, handle: Handle) {
  require @has(handle)

  @objects[handle.index].holds += 1
}

pub fn Graph.drop(edit self, handle: Handle) {
  require @has(handle)
  claim if @objects[handle.index].holds == 0 { not @is_settled }

  edit object = @objects[handle.index]
  if object.holds == 0 { panic("an object was dropped more often than it was held") }
  object.holds -= 1
  if object.holds == 0 { @is_settled = false }
}

// The id of the resource that the object is a view of.
pub fn Graph.resource(self, handle: Handle) -> u32? {
  require @has(handle)

  id = @objects[handle.index].resource
  if id == no_resource { none } else { id }
}

pub fn Graph.link_count(self, handle: Handle) -> u32 {
  require @has(handle)

  @objects[handle.index].link_count
}

pub fn Graph.link(self, from: Handle, slot: Int) -> Handle? {
  require @has(from), 0 <= slot < @link_count(from)

  index = target_of(@links[@objects[from.index].first_link + slot])
  if index == nothing { none } else { Handle { index, generation: @objects[index].generation } }
}

pub fn Graph.set_link(edit self, from: Handle, slot: Int, to: Handle?) {
  require @has(from), 0 <= slot < @link_count(from)
  require if to is some(target) { @has(target) }
  claim not @is_settled

  index = to?.index else nothing
  at = @objects[from.index].first_link + slot
  @links[at] = index | (@links[at] & remembered_bit)
  @is_settled = false
  if @objects[from.index].age is :old and @objects[index].age is not :old {
    @remember(LinkSlot { owner: from.index, slot: u32(slot) })
  }
}

fn target_of(link: u32) -> u32 { link & ~remembered_bit }

fn Graph.position(self, place: LinkSlot) -> Int {
  Int(@objects[place.owner].first_link) + place.slot
}

fn Graph.remember(edit self, place: LinkSlot) {
  at = @position(place)
  if (@links[at] & remembered_bit) != 0 { return }
  @links[at] |= remembered_bit
  @remembered.push(place)
}

// Frees every object in scope that no held object leads to. A young collection takes it that all
// the old objects are alive.
pub fn Graph.collect(edit self, scope: Scope) -> ignorable Swept {
  claim @is_settled == (scope is :full or old @is_settled)

  if scope is :full {
    @mark_held(0)
  } else {
    @mark_held(@old_count)
    for at in 0..@remembered.size { @mark(target_of(@links[@position(@remembered[at])])) }
  }

  @trace()
  @prune_remembered()
  if scope is :full {
    @old_count = 0
    @old_link_count = 0
    @is_settled = true
  }

  @sweep()
}

fn Graph.mark_held(edit self, start: Size) {
  for index in @order[start..] {
    edit object = @objects[index]
    object.is_marked = object.holds > 0
    if object.is_marked and object.link_count > 0 { @unscanned.push(index) }
  }
}

fn Graph.trace(edit self) {
  while @unscanned.pop() is some(index) {
    first = Int(@objects[index].first_link)
    for at in first..first + @objects[index].link_count { @mark(target_of(@links[at])) }
  }
}

inline fn Graph.mark(edit self, index: u32) {
  edit object = @objects[index]
  if object.is_marked { return }
  object.is_marked = true
  if object.link_count > 0 { @unscanned.push(index) }
}

// Keeps just the links that will still lead from an old object to a young one after the sweep.
fn Graph.prune_remembered(edit self) {
  var kept = 0
  for at in 0..@remembered.size {
    place = @remembered[at]
    position = @position(place)
    target = target_of(@links[position])
    if @objects[place.owner].is_marked and @objects[target].age is :new {
      @remembered[kept] = place
      kept += 1
    } else {
      @links[position] = target
    }
  }

  @remembered.truncate(kept)
}

// Frees the unmarked objects from old_count on, and ages the others.
fn Graph.sweep(edit self) -> Swept {
  var swept = Swept { freed: Load { young: 0, old: 0 } }
  var kept: Int = @old_count, links_end: Int = @old_link_count
  for at in kept..@order.size {
    index = @order[at]
    edit object = @objects[index]
    if not object.is_marked {
      if object.resource != no_resource { swept.died.push(object.resource) }
      bytes = object_bytes + Int(object.link_count) * link_bytes
      if object.age is :old { swept.freed.old += bytes } else { swept.freed.young += bytes }
      object.is_in_use = false
      object.generation += 1
      if object.generation < last_generation { @vacant.push(index) }
      continue
    }

    if object.first_link != links_end {
      @links.copy_items(object.first_link, links_end, object.link_count)
      object.first_link = u32(links_end)
    }

    links_end += object.link_count
    @order[kept] = index
    kept += 1
    if object.age is :new {
      object.age = :survivor
      continue
    }

    @old_count = kept
    @old_link_count = links_end
    if object.age is :old { continue }
    if object.resource != no_resource { swept.promoted.push(object.resource) }
    @promote(index)
  }

  @order.truncate(kept)
  @links.truncate(links_end)
  swept
}

// The sweep reaches the new objects last, so here they're exactly the ones that will stay young.
fn Graph.promote(edit self, index: u32) {
  @objects[index].age = :old
  for slot in 0..@objects[index].link_count {
    place = LinkSlot { owner: index, slot }
    if @objects[target_of(@links[@position(place)])].age is :new { @remember(place) }
  }
}
