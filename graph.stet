// The heap's objects, the links between them, and the tracing that finds the dead ones.
//
// An object keeps its index for life. Its links are a run in one shared list, and the runs are in
// order of allocation, so a collection closes the gaps by sliding them down.

// Object 0 is what an empty link points to. It's always marked, so tracing needs no test for it.
const nothing: u32 = 0

const max_objects = 0x7fff_ffff
const max_links = 0xffff_ffff

// An index that reaches this generation is never used again, since starting over at 0 would revive
// its old handles.
const last_generation: u32 = 0xffff_ffff

// Refers to an object of the collector that it came from. Once the object has been collected, the
// handle never refers to anything again.
pub type Handle { internal readonly index: u32, generation: u32 }

Handle is Equal

type Object {
  generation: u32 = 0,
  holds: u32 = 0,
  first_link: u32 = 0,
  link_count: u32 = 0,
  is_marked: Bool = false,
}

pub type Graph {
  objects: List<Object>,
  vacant: List<u32> = [],
  links: List<u32> = [],
  // The objects in use, oldest first.
  order: List<u32> = [],
  // The marked objects whose links haven't been followed yet. It's kept to reuse its memory.
  unscanned: List<u32> = [],
}

pub fn Graph.new() -> Graph { Graph { objects: [Object { is_marked: true }] } }

pub fn Graph.count(self) -> Size { @order.size }

pub fn Graph.has(self, handle: Handle) -> Bool {
  @objects.get(handle.index) is some(object) and object.generation == handle.generation
}

// Returns a new object, which is held once and whose links are empty.
pub fn Graph.allocate(edit self, link_count: u32) -> Handle {
  if @links.size + link_count > max_links { panic("the heap has no room for more links") }
  index = @vacant.pop() else { @add_object() }
  generation = @objects[index].generation
  @objects[index] = Object { generation, holds: 1, first_link: u32(@links.size), link_count }
  @links.grow_by(link_count, nothing)
  @order.push(index)
  Handle { index, generation }
}

fn Graph.add_object(edit self) -> u32 {
  if @objects.size > max_objects { panic("the heap has no room for more objects") }
  @objects.push(Object {})
  u32(@objects.size - 1)
}

pub fn Graph.hold(edit self, handle: Handle) {
  require @has(handle)

  @objects[handle.index].holds += 1
}

pub fn Graph.drop(edit self, handle: Handle) {
  require @has(handle)

  edit object = @objects[handle.index]
  if object.holds == 0 { panic("an object was dropped more often than it was held") }
  object.holds -= 1
}

pub fn Graph.link_count(self, handle: Handle) -> u32 {
  require @has(handle)

  @objects[handle.index].link_count
}

pub fn Graph.link(self, from: Handle, slot: Int) -> Handle? {
  require @has(from), 0 <= slot < @link_count(from)

  index = @links[@objects[from.index].first_link + slot]
  if index == nothing { none } else { Handle { index, generation: @objects[index].generation } }
}

pub fn Graph.set_link(edit self, from: Handle, slot: Int, to: Handle?) {
  require @has(from), 0 <= slot < @link_count(from)
  require if to is some(target) { @has(target) }

  @links[@objects[from.index].first_link + slot] = to?.index else nothing
}

// Frees every object that no held object leads to.
pub fn Graph.collect(edit self) {
  @mark_held()
  @trace()
  @sweep()
}

fn Graph.mark_held(edit self) {
  for index in @order {
    edit object = @objects[index]
    object.is_marked = object.holds > 0
    if object.is_marked { @unscanned.push(index) }
  }
}

fn Graph.trace(edit self) {
  while @unscanned.pop() is some(index) {
    first = Int(@objects[index].first_link)
    for at in first..first + @objects[index].link_count { @mark(@links[at]) }
  }
}

inline fn Graph.mark(edit self, index: u32) {
  edit object = @objects[index]
  if object.is_marked { return }
  object.is_marked = true
  if object.link_count > 0 { @unscanned.push(index) }
}

fn Graph.sweep(edit self) {
  var kept = 0, links_end = 0
  for at in 0..@order.size {
    index = @order[at]
    edit object = @objects[index]
    if not object.is_marked {
      object.generation += 1
      if object.generation < last_generation { @vacant.push(index) }
      continue
    }

    if object.first_link != links_end {
      @links.copy_items(object.first_link, links_end, object.link_count)
      object.first_link = u32(links_end)
    }

    links_end += object.link_count
    @order[kept] = index
    kept += 1
  }

  @order.truncate(kept)
  @links.truncate(links_end)
}
