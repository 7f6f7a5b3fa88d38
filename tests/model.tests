// Runs random scripts on the collector, beside a plain record of what each script did. The record
// doesn't know when collections happen, so it checks the rules whatever the schedule is.
import ballast {
  CloseFirst, Collector, Handle, Kind, LimitTooLow, NotOpen, Refused, Release, Step, Weight,
}
import random
import ./helpers { DiskError, collections }

// An object's value, and a resource's item, is its position in the record.
type Studio = Collector<Int, Int>

// How many collections had run when a resource was opened. A request may collect both before and
// after that, and from outside those look the same, so there it can be one of two numbers.
data Birth { earliest: Int, latest: Int }

data Object { handle: Handle, holds: Int = 1, links: List<Int?>, resource: Int? }

data Resource {
  kind: Int,
  amount: Size,
  birth: Birth,
  is_closed: Bool = false,
  // It's been taken from the queue, and hasn't been put back.
  is_taken: Bool = false,
  // It's been put back at least once.
  is_stuck: Bool = false,
  releases: Int = 0,
}

data Locked { id: Int }

// What the closer was given during one call, and which of those it failed on.
data Attempts { tried: List<Int> = [], failed: List<Int> = [] }

const first_limits: List<Size> = [40, 12]

data Record {
  kinds: List<Kind>,
  limits: List<Size> = first_limits,
  paces_objects: Bool,
  objects: List<Object> = [],
  resources: List<Resource> = [],
  // How many full collections had run when an object last lost its last hold, or a link to it.
  fulls_at_let_go: Int = 0,
  // The queued resources that have been put back, in the order that they have to come out again.
  returned: List<Int> = [],
}

fn Record.reachable(self) -> List<Int> {
  var found = List.filled_by(@objects.size, at => at).filter(at => @objects[at].holds > 0), done = 0
  while done < found.size {
    for link in @objects[found[done]].links {
      if link is some(target) { found.push_unique(target) }
    }

    done += 1
  }

  found
}

fn Record.is_in_use(self, id: Int) -> Bool {
  not @resources[id].is_closed and @reachable().any(at => @objects[at].resource == id)
}

fn Record.total(self, kind: Int) -> Int {
  @resources.filter(each => each.kind == kind and each.releases == 0).sum(each => Int(each.amount))
}

fn Record.in_use(self, kind: Int) -> Int {
  var amount = 0
  for id, resource in @resources {
    if resource.kind == kind and @is_in_use(id) { amount += resource.amount }
  }

  amount
}

fn Record.stuck(self, kind: Int) -> Int {
  @resources
    .filter(each => each.kind == kind and each.is_stuck and each.releases == 0)
    .sum(each => Int(each.amount))
}

// Whether the amount would fit if all the garbage were released, apart from what's stuck.
fn Record.could_fit(self, kind: Int, amount: Size) -> Bool {
  @in_use(kind) + @stuck(kind) + amount <= @limits[kind]
}

// Whether it will fit once the releases so far are completed, apart from what's stuck.
fn Record.will_fit(self, heap: Studio, kind: Int, amount: Size) -> Bool {
  @total(kind) - heap.usage(@kinds[kind]).releasing + @stuck(kind) + amount <= @limits[kind]
}

// Whether an amount that doesn't fit could gain nothing from a collection.
fn Record.needs_no_collection(self, heap: Studio, kind: Int, amount: Size) -> Bool {
  heap.stats().full_collections > @fulls_at_let_go or @will_fit(heap, kind, amount)
}

fn Record.has_garbage(self) -> Bool {
  any id, resource in @resources { resource.releases == 0 and not @is_in_use(id) }
}

fn Record.add(edit self, handle: Handle, links: u32, resource: Int?) {
  @objects.push(Object { handle, links: List<Int?>.filled(links, none), resource })
}

fn collection_count(heap: Studio) -> Int {
  (youngs, fulls) = collections(heap)
  youngs + fulls
}

fn Record.note_let_go(edit self, heap: Studio) { @fulls_at_let_go = heap.stats().full_collections }

fn Record.note_release(edit self, id: Int) {
  expect not @is_in_use(id) and @resources[id].releases == 0
  @resources[id].releases += 1
}

fn Record.note_taken(edit self, id: Int) {
  expect not @is_in_use(id) and not @resources[id].is_taken
  @resources[id].is_taken = true
  if @returned.has(id) { expect @returned.remove(0) == id }
}

fn Record.note_put_back(edit self, id: Int) {
  @resources[id].is_taken = false
  @resources[id].is_stuck = true
  @returned.push(id)
}

// Whether each resource has a view that hasn't been collected.
fn Record.viewed(self, heap: Studio) -> List<Bool> {
  var has_view = List.filled(@resources.size, false)
  for object in @objects {
    if object.resource is some(id) and heap.has(object.handle) { has_view[id] = true }
  }

  has_view
}

fn Record.queued(self, heap: Studio) -> List<Int> {
  has_view = @viewed(heap)
  List.filled_by(@resources.size, id => id).filter(id => {
    not @resources[id].is_taken and (@resources[id].is_closed or not has_view[id])
  })
}

// A resource is open until it's closed or its last view is collected, and then it's releasing.
fn expect_same_usage(heap: Studio, record: Record) {
  has_view = record.viewed(heap)
  for index, kind in record.kinds {
    var open = 0, old = 0, may_be_old = 0
    for id, resource in record.resources {
      if resource.kind != index or resource.is_closed or not has_view[id] { continue }
      open += resource.amount
      if collection_count(heap) >= resource.birth.latest + 2 { old += resource.amount }
      if collection_count(heap) >= resource.birth.earliest + 2 { may_be_old += resource.amount }
    }

    usage = heap.usage(kind)
    expect heap.limit(kind) == record.limits[index]
    expect usage.total == record.total(index) and record.total(index) <= record.limits[index]
    expect usage.releasing == record.total(index) - open
    expect usage.young + usage.old == open and old <= usage.old <= may_be_old
  }
}

fn expect_same(heap: Studio, record: Record) {
  expect_same_usage(heap, record)

  for at in record.reachable() {
    object = record.objects[at]
    expect heap.has(object.handle) and heap.value(object.handle) == at
    expect heap.link_count(object.handle) == object.links.size
    for slot, link in object.links {
      expect heap.link(object.handle, slot) == link.map(target => record.objects[target].handle)
    }

    if object.resource is some(id) and not record.resources[id].is_closed {
      Resource { kind, amount, .. } = record.resources[id]
      expect heap.item(object.handle) == id
      expect heap.weight(object.handle) == Weight { kind: record.kinds[kind], amount }
    } else {
      expect heap.item(object.handle) is none and heap.weight(object.handle) is none
    }
  }
}

fn request(edit rng: random.Rng, edit heap: Studio, edit record: Record, links: u32) {
  kind = rng.below(2)
  amount: Size = rng.below(14)
  can_open = rng.below(8) > 0
  id = record.resources.size
  fits = record.total(kind) + amount <= record.limits[kind]
  before = collection_count(heap)
  needs_no_collection = record.needs_no_collection(heap, kind, amount)
  var opened = 0
  handle = heap.request(record.kinds[kind], amount, record.objects.size, () => {
    opened += 1
    if not can_open { fail DiskError {} }
    id
  }, links) catch e {
    if e is DiskError {} {
      expect fits and opened == 1
      return
    }

    has_garbage = record.has_garbage()
    expect not fits and opened == 0 and (e is Refused { .. }) == not has_garbage
    expect (e is CloseFirst {}) == has_garbage
    expect (collection_count(heap) == before) == needs_no_collection

    // If there's room to be had, the tool gets it by closing what it can.
    expect record.will_fit(heap, kind, amount) == record.could_fit(kind, amount)
    return
  }

  expect fits and can_open and opened == 1
  latest = collection_count(heap)
  earliest = if record.paces_objects { max(before, latest - 1) } else { latest }
  record.resources.push(Resource { kind, amount, birth: Birth { earliest, latest } })
  record.add(handle, links, id)
}

// Changes through any object that's still there, even one that the next collection will take.
fn change(edit rng: random.Rng, edit heap: Studio, edit record: Record) {
  object = rng.choice(record.objects.filter(each => heap.has(each.handle))) else return
  amount: Size = rng.below(14)
  named = if rng.below(2) == 0 { some(rng.below(2)) } else { none }
  named_kind = named.map(at => record.kinds[at])
  before = collection_count(heap)
  if object.resource is not some(id) or record.resources[id].is_closed {
    expect heap.change(
      object.handle,
      amount,
      (edit _item) => panic("it isn't open"),
      named_kind,
    ) fails NotOpen {}

    expect collection_count(heap) == before
    return
  }

  was = record.resources[id]
  kind = named else was.kind
  needed: Size = if kind == was.kind { max(amount - was.amount, 0) } else { amount }
  fits = record.total(kind) + needed <= record.limits[kind]
  needs_no_collection = record.needs_no_collection(heap, kind, needed)
  can_act = rng.below(8) > 0
  var given = List<Int>()
  outcome = {
    heap.change(object.handle, amount, (edit item) => {
      given.push(item)
      if not can_act { fail DiskError {} }
    }, named_kind)

    "changed"
  } catch e {
    match e {
      NotOpen(_) => "not open"
      DiskError(_) => "action failed"
      CloseFirst(_) => "close first"
      Refused(refused) => "refused {refused.amount}"
    }
  }

  if kind == was.kind and amount <= was.amount { expect collection_count(heap) == before }
  if not fits {
    expect (collection_count(heap) == before) == needs_no_collection
    expect record.will_fit(heap, kind, needed) == record.could_fit(kind, needed)
  }

  if not heap.has(object.handle) {
    expect outcome == "not open" and given == []
  } else if not fits {
    expect outcome == if record.has_garbage() { "close first" } else { "refused {needed}" }
    expect given == []
  } else {
    expect outcome == if can_act { "changed" } else { "action failed" }
    expect given == [id]
    if can_act { record.resources[id] = Resource { ..was, kind, amount } }
  }
}

fn set_limit(edit rng: random.Rng, edit heap: Studio, edit record: Record) {
  kind = rng.below(2)
  target = record.kinds[kind]
  limit: Size = rng.below(first_limits[kind] * 3 / 2)
  before = collection_count(heap)
  given_up: Size = max(record.limits[kind] - limit, 0)
  needs_no_collection = record.needs_no_collection(heap, kind, given_up)
  heap.set_limit(target, limit) catch e {
    expect record.total(kind) > limit
    expect (collection_count(heap) == before) == needs_no_collection
    expect record.will_fit(heap, kind, given_up) == record.could_fit(kind, given_up)
    match e {
      CloseFirst(_) => expect record.has_garbage()
      LimitTooLow(low) => {
        expect not record.has_garbage() and low.in_use == record.in_use(kind) and low.limit == limit
      }
    }

    return
  }

  expect record.total(kind) <= limit and collection_count(heap) == before
  record.limits[kind] = limit
}

fn use_object(edit rng: random.Rng, edit heap: Studio, edit record: Record) {
  reachable = record.reachable()
  if reachable.is_empty() { return }
  at = reachable[rng.below(reachable.size)]
  object = record.objects[at]
  open_id = if object.resource is some(id) and record.is_in_use(id) { some(id) } else { none }
  match rng.below(16) {
    0 => {
      heap.hold(object.handle)
      record.objects[at].holds += 1
    }
    1 => {
      expect heap.close(object.handle) == (open_id is not none)
      if open_id is some(id) { record.resources[id].is_closed = true }
    }
    2..=3 => {
      view = heap.share(object.handle, record.objects.size, links: 1) catch _ {
        expect open_id is none
        return
      }

      expect open_id is not none
      record.add(view, 1, open_id)
    }
    4..=8 => if not object.links.is_empty() {
      slot = rng.below(object.links.size)
      target = reachable.get(rng.below(reachable.size + 1))
      heap.set_link(object.handle, slot, target.map(other => record.objects[other].handle))
      if object.links[slot] is not none and object.links[slot] != target {
        record.note_let_go(heap)
      }

      record.objects[at].links[slot] = target
    }
    else => if object.holds > 0 {
      heap.drop(object.handle)
      record.objects[at].holds -= 1
      if record.objects[at].holds == 0 { record.note_let_go(heap) }
    }
  }
}

// A closer that sometimes fails, and usually fails again on a resource that was put back.
fn Record.close(edit self, edit rng: random.Rng, edit attempts: Attempts, id: Int) {
  is_locked = rng.below(6) < if @returned.has(id) { 4 } else { 1 }
  @note_taken(id)
  attempts.tried.push(id)
  if is_locked {
    @note_put_back(id)
    attempts.failed.push(id)
    fail Locked { id }
  }

  @note_release(id)
}

// No resource was tried twice, and none is left in the queue untried.
fn expect_each_tried_once(heap: Studio, record: Record, attempts: Attempts) {
  expect Set.of(attempts.tried).size == attempts.tried.size
  expect record.queued(heap) == attempts.failed.sorted()
}

fn close_queued(edit rng: random.Rng, edit heap: Studio, edit record: Record) {
  var attempts = Attempts {}, reported: Int? = none
  heap.close_queued((edit id) => record.close(edit rng, edit attempts, id)) catch e {
    reported = e.id
  }

  expect_each_tried_once(heap, record, attempts)
  expect reported == attempts.failed.first()
}

// Whatever the closer does, make_room fails only if the amount doesn't fit in the end, and no
// collection is needed to make it fit.
fn make_room(edit rng: random.Rng, edit heap: Studio, edit record: Record, is_closing: Bool) {
  kind = rng.below(2)
  amount: Size = rng.below(14)
  target = record.kinds[kind]
  before = heap.stats()
  var attempts = Attempts {}
  heap.make_room(target, amount, (edit id) => record.close(edit rng, edit attempts, id)) catch e {
    expect_each_tried_once(heap, record, attempts)
    expect record.total(kind) + amount > record.limits[kind]
    expect record.will_fit(heap, kind, amount) == record.could_fit(kind, amount)
    if attempts.failed.first() is some(first) {
      expect e is Locked(locked) and locked.id == first
      expect heap.stats().full_collections > record.fulls_at_let_go
    } else if is_closing {
      expect e is CloseFirst {}
    } else {
      expect e is Refused { .. } and record.in_use(kind) + amount > record.limits[kind]
    }

    // A second collection of either sort could find nothing more.
    expect heap.stats().young_collections <= before.young_collections + 1
    expect heap.stats().full_collections <= before.full_collections + 1
    if before.full_collections > record.fulls_at_let_go { expect heap.stats() == before }
    return
  }

  expect_each_tried_once(heap, record, attempts)
  expect record.total(kind) + amount <= record.limits[kind]
}

fn close_all(edit heap: Studio, edit record: Record) {
  heap.close_all()
  for edit resource in record.resources { resource.is_closed = true }
}

// Takes one step of a script, without taking from the release queue.
fn step(edit rng: random.Rng, edit heap: Studio, edit record: Record) {
  links = u32(rng.below(3))
  match rng.below(28) {
    0..=4 => request(edit rng, edit heap, edit record, links)
    5..=6 => record.add(heap.allocate(record.objects.size, links), links, none)
    8 if rng.below(6) == 0 => close_all(edit heap, edit record)
    7 => heap.collect(if rng.below(4) == 0 { :full } else { :young })
    24..=27 => change(edit rng, edit heap, edit record)
    else => use_object(edit rng, edit heap, edit record)
  }

  expect_same(heap, record)
}

test "every rule holds through a random script with a slow closer" (seed: u32) {
  heap_step: Step = each(1, 300, 1 << 20)
  sets_limits = each(false, true)
  var rng = random.new(seed), heap = Studio.new(heap_step)
  var record = Record {
    kinds: first_limits.map(limit => heap.add_kind("units", limit, step: 1 + rng.below(limit))),
    paces_objects: heap_step < 1 << 20,
  }

  var closing = List<Release<Int>>()
  for _ in 0..200 {
    if rng.below(10) == 0 {
      make_room(edit rng, edit heap, edit record, not closing.is_empty())
      expect_same(heap, record)
    }

    if sets_limits and rng.below(8) == 0 {
      set_limit(edit rng, edit heap, edit record)
      expect_same(heap, record)
    }

    if rng.below(30) == 0 { close_queued(edit rng, edit heap, edit record) }

    step(edit rng, edit heap, edit record)
    if rng.below(3) == 0 and heap.next_release() is some(release) {
      record.note_taken(release.item)
      closing.push(release)
    }

    // Releases end in any order, and some have to be tried again.
    if rng.below(3) == 0 and not closing.is_empty() {
      release = closing.remove(rng.below(closing.size))
      if rng.below(5) == 0 {
        record.note_put_back(release.item)
        heap.put_back(release)
      } else {
        record.note_release(heap.complete(release))
      }
    }
  }

  for release in take closing { heap.put_back(release) }

  // A tool may exit while it still holds its objects, and has to get every resource back.
  if rng.below(2) == 0 {
    close_all(edit heap, edit record)
    heap.close_queued((edit id) => record.note_release(id))
    expect record.resources.all(resource => resource.releases == 1)
  }

  for edit object in record.objects {
    for _ in 0..object.holds { heap.drop(object.handle) }
    object.holds = 0
  }

  heap.collect(:full)
  while heap.next_release() is some(release) { record.note_release(heap.complete(release)) }
  expect record.resources.all(resource => resource.releases == 1)
  expect record.objects.all(object => not heap.has(object.handle))
  expect_same(heap, record)
}
