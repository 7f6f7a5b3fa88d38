// A garbage-collected heap of small objects, which schedules its collections by the outside
// resources that they own, such as pixel buffers and scratch files.
//
// An object lives while it's held, or while links lead to it from one that is. An object that owns
// a resource is a view of it, and a resource may have many views. When the last one dies, the
// resource comes back in a release queue for you to close.

pub module

import ./graph { Graph, Load }
import ./ledger { Entry, Ledger }
import ./pacer { KindPacer, ObjectPacer, Outcome, Reason, Tally }

pub type Handle = graph.Handle
pub type Scope = graph.Scope
pub type Step = pacer.Step

// A kind's default step is this fraction of its limit.
const steps_per_limit = 16

// The objects' own memory has no limit to back off to, so it backs off to this many steps.
const max_heap_steps = 16

// One kind of resource, in the collector that returned it.
pub type Kind { index: Size }

Kind is Equal

// What an open resource counts as.
pub data Weight { kind: Kind, amount: Size }

// A kind's total is the sum of the other three amounts.
pub data Usage {
  total: Size,
  // Open, and has survived fewer than two collections.
  young: Size,
  // Open, and has survived two collections.
  old: Size,
  // In the release queue, or taken from it and not yet completed.
  releasing: Size,
  // How far the young amount may grow between collections. It rises while they release little.
  allowance: Int,
}

pub data Stats { objects: Size, young_collections: Int, full_collections: Int }

// A resource that you have to close. It counts against its kind's limit until you pass it to
// complete.
pub unique type Release<Item: Owned> { pub item: Item, id: u32 } must finish

// The request or the lower limit doesn't fit yet. Complete the releases, and ask again.
pub data CloseFirst {}

CloseFirst is Shown {
  fn text(self) -> Text { "there's no room until the pending releases are completed" }
}

// The request doesn't fit beside the resources that are still in use.
pub data Refused { kind_name: Text, amount: Size, in_use: Size, limit: Size }

Refused is Shown {
  fn text(self) -> Text {
    "no room for {@amount} more {@kind_name}: {@in_use} in use, and the limit is {@limit}"
  }
}

// The limit that you asked for is below what's still in use.
pub data LimitTooLow { kind_name: Text, in_use: Size, limit: Size }

LimitTooLow is Shown {
  fn text(self) -> Text {
    "can't lower the limit on {@kind_name} to {@limit}: {@in_use} in use"
  }
}

// The object isn't a view of an open resource.
pub data NotOpen {}

NotOpen is Shown {
  fn text(self) -> Text { "the object has no open resource" }
}

// What brought on a collection. A lower limit isn't pressure, so no pacer answers for that one.
type Cause = caller | heap | resources(Size, Reason) | lower_limit

// All that a collector keeps about one kind, apart from its account in the ledger.
type KindState {
  name: Text,
  given_step: Step?,
  pacer: KindPacer,
  // This only matters during a collection.
  tally: Tally = Tally {},
}

fn KindState.new(take name: Text, limit: Size, given_step: Step?) -> KindState {
  // Following the limit raises the allowance from this least one to the step.
  var kind = KindState { name, given_step, pacer: KindPacer.new(step: 1, ceiling: 1) }
  kind.follow_limit(limit)
  kind
}

fn KindState.follow_limit(edit self, limit: Size) {
  @pacer.rescale(@given_step else max(limit / steps_per_limit, 1), ceiling: limit)
}

// Each object has a Value, such as a crop's rectangle. It's plain so that it can't own a buffer,
// and it isn't weighed, so keep it small. A handle in a Value or an Item keeps nothing alive, so
// use a link for that. Each resource has an Item, which is the buffer or the file, or whatever you
// need in order to close it.
//
// Apart from has, a method that's given the handle of a collected object panics. A collector is
// unique, because a copy of it would release each resource a second time.
pub unique type Collector<Value: Plain, Item: Owned> {
  graph: Graph,
  ledger: Ledger,
  // By a handle's index, less one.
  values: List<Value>,
  // By a resource's id. An item is here while it's open or queued.
  items: List<Item?>,
  // By a kind's index.
  kinds: List<KindState> = [],
  heap_pacer: ObjectPacer,
  // Until the young objects take this many bytes, heap_pacer has nothing to say.
  heap_quiet_until: Int = 0,
  young_collections: Int = 0,
  full_collections: Int = 0,
  // These only matter during a collection, and are kept to reuse their memory.
  lost_old_view: Marks = Marks {},
  spare_ids: List<u32> = [],
}
  claim @graph.is_valid()

  // A resource's count of views is the number of its objects that haven't been collected.
  claim @ledger.entries.size <= graph.no_resource
  claim every id in 0..graph.no_resource { @graph.view_count(id) == @ledger.views(id) }

  // An item is here exactly while its resource is open or queued.
  claim @items.size == @ledger.entries.size
  claim every id, entry in @ledger.entries {
    (@items[id] is not none) == (entry.stage.is_open or entry.stage is :queued)
  }

  // No call collects an object that was reachable when it began.
  claim every pub method except [value, item] {
    every handle: Handle {
      if (old self).is_reachable(handle) { @has(handle) }
    }
  }

  // Only these three change its holds or its links.
  claim every pub method except [value, item, hold, drop, set_link] {
    @graph.keeps_reachable(old @graph)
  }

  // Its buffer stays open, and stays the same buffer, unless it's closed by hand. change
  // claims this and the next for itself, apart from what its action does to one item.
  claim every pub method except [value, item, close, close_all, change] { @keeps_buffers(old self) }

  // An item only leaves by next_release, and no call puts another in its place.
  claim every pub method except [value, item, next_release, close_queued, make_room, change] {
    keeps_items(old @items, @items)
  }

  // Until it's released, a resource counts as it was opened or last changed.
  claim every pub method except [value, item, change] {
    ledger.keeps_unreleased_weights(old @ledger.entries, @ledger.entries)
  }

  // A kind keeps its limit until that's set.
  claim every pub method except [value, item, set_limit] {
    ledger.keeps_limits(old @ledger.accounts, @ledger.accounts)
  }

// The objects themselves bring on a young collection after about heap_step bytes of new ones.
pub fn Collector.new(heap_step: Step = 1 << 20) -> Collector<Value, Item> {
  Collector {
    graph: Graph.new(),
    ledger: Ledger.new(),
    values: [],
    items: [],
    heap_pacer: ObjectPacer.new(heap_step, heap_step * max_heap_steps),
  }
}

// Adds a kind of resource, in a unit of your choice. The name is for messages, as in "pixel bytes".
// The step is how much may build up before a young collection, while those are paying off. By
// default it's a sixteenth of the limit, and follows that when it's set.
pub fn Collector.add_kind(edit self, take name: Text, limit: Size, step: Step? = none) -> Kind {
  claim @limit(result) == limit and result.index == old @ledger.accounts.size

  @kinds.push(KindState.new(name, limit, step))
  Kind { index: @ledger.add_kind(limit) }
}

pub fn Collector.limit(self, kind: Kind) -> Size { @ledger.accounts[kind.index].limit }

// Gives the kind a new limit, and collects nothing if its total fits under that. A total is never
// over its limit, so otherwise this collects as a request that doesn't fit would, and fails with
// the limit as it was. After CloseFirst, complete the releases and set it again.
pub fn Collector.set_limit(edit self, kind: Kind, limit: Size) fails CloseFirst | LimitTooLow {
  claim succeeds == (old @total(kind) <= limit)
  claim @limit(kind) == if succeeds { limit } else { old @limit(kind) }
  claim @ledger.accounts.size == old @ledger.accounts.size
  claim every index, account in old @ledger.accounts {
    @ledger.accounts[index].total == account.total
      and (index == kind.index or @ledger.accounts[index].limit == account.limit)
  }

  claim if limit == old @limit(kind) { identical(self, old self) }
  claim if succeeds {
    identical(@graph, old @graph)
      and @ledger.entries == old @ledger.entries
      and @stats() == old @stats()
  }

  // It never stops short of a collection that could make the limit fit.
  claim if fails LimitTooLow { @is_exhausted() }
  claim if fails CloseFirst { @ledger.pending_count > 0 }
  claim if fails CloseFirst { @has_no_garbage() or @staying(kind.index) <= limit }

  if limit == @limit(kind) { return }
  in_use = @ledger.accounts[kind.index].total
  if in_use > limit {
    // It's short by as much as a request for the room that's being given up.
    @prepare_refusal(kind.index, @limit(kind) - limit, :lower_limit)
    fail LimitTooLow { kind_name: @kinds[kind.index].name, in_use, limit }
  }

  @ledger.set_limit(kind.index, limit)
  @kinds[kind.index].follow_limit(limit)
}

pub fn Collector.usage(self, kind: Kind) -> Usage {
  claim result.total == ledger.unreleased_amount(@ledger.entries, kind.index)
  claim result.young == ledger.amount_at(@ledger.entries, kind.index, :young)
  claim result.old == ledger.amount_at(@ledger.entries, kind.index, :old)
  claim result.releasing == ledger.pending_amount(@ledger.entries, kind.index)

  account = @ledger.accounts[kind.index]
  Usage {
    total: account.total,
    young: account.young,
    old: account.old,
    releasing: account.pending(),
    allowance: @kinds[kind.index].pacer.young_allowance(),
  }
}

pub fn Collector.stats(self) -> Stats {
  Stats {
    objects: @graph.count(),
    young_collections: @young_collections,
    full_collections: @full_collections,
  }
}

// Returns a new object that owns no resource. It's held once, and its links are empty. Like
// every call that returns a new object, this may collect.
pub fn Collector.allocate(edit self, take value: Value, links: u32 = 0) -> Handle {
  claim @is_held_once(result) and @item(result) is none

  @finish_object(@graph.allocate(links), value)
}

// Gives a new object its value, and collects if the objects' own memory calls for it.
inline fn Collector.finish_object(edit self, handle: Handle, take value: Value) -> Handle {
  claim result == handle and @has_only_collected(old self)

  put_or_push(edit @values, Int(handle.index) - 1, value)

  // This comes last, so that a new view is already keeping its resource open.
  if @graph.load().young >= @heap_quiet_until { @pace_heap() }
  handle
}

fn Collector.pace_heap(edit self) {
  claim @has_only_collected(old self)

  match @heap_pacer.due(@graph.load()) {
    some(scope) => @run_collection(scope, :heap)
    none => @heap_quiet_until = @heap_pacer.young_trigger()
  }
}

fn put_or_push<T: Owned>(edit list: List<T>, at: Int, take value: T) {
  if at == list.size { list.push(value) } else { list[at] = value }
}

// Whether the object hasn't been collected yet.
pub fn Collector.has(self, handle: Handle) -> Bool { @graph.has(handle) }

// Keeps the object alive until a matching drop.
pub fn Collector.hold(edit self, handle: Handle) {
  claim @is_reachable(handle) and @graph.has_changed_only_holds(old @graph, handle, 1)

  @graph.hold(handle)
}

// Undoes one hold. It panics if the object isn't held.
pub fn Collector.drop(edit self, handle: Handle) {
  claim @graph.has_changed_only_holds(old @graph, handle, -1)

  @graph.drop(handle)
}

pub fn Collector.value(self, handle: Handle) -> edit Value {
  require @has(handle)

  @values[Int(handle.index) - 1]
}

pub fn Collector.link_count(self, handle: Handle) -> u32 { @graph.link_count(handle) }

// Reads a link. This doesn't hold its target.
pub fn Collector.link(self, from: Handle, slot: Int) -> Handle? {
  claim if @is_reachable(from) and result is some(to) { @is_reachable(to) }
  claim (result?.index else 0) == @graph.nodes[from.index].targets[slot]

  @graph.link(from, slot)
}

pub fn Collector.set_link(edit self, from: Handle, slot: Int, to: Handle?) {
  claim @graph.has_changed_only_link(old @graph, from, slot, to)

  @graph.set_link(from, slot, to)
}

// Collects if that's due, calls open to create a resource, and returns its first view, held once.
// It calls open only if there's room, and counts nothing if open fails. Even a request that's
// granted may have queued releases.
pub fn Collector.request<Value: Plain, Item: Owned, E>(
  edit self,
  kind: Kind,
  amount: Size,
  take value: Value,
  open: fn() -> Item fails E,
  links: u32 = 0,
) -> Handle fails CloseFirst | Refused | E {
  claim if fails Refused { @is_exhausted() and not @has_room(kind, amount) }
  claim if fails CloseFirst(_) { not @has_room(kind, amount) }
  claim if fails CloseFirst(_) { @has_no_garbage() or @has_room_coming(kind.index, amount) }
  claim if succeeds { @is_held_once(result) and @item(result) is not none }
  claim @total(kind) == (old self).total(kind) + if succeeds { amount } else { 0 }
  claim if fails { ledger.same_totals(old @ledger.accounts, @ledger.accounts) }

  @admit(kind.index, amount)
  @add_resource(kind.index, amount, open(), value, links)
}

fn Collector.add_resource(
  edit self,
  kind: Size,
  amount: Size,
  take item: Item,
  take value: Value,
  links: u32,
) -> Handle {
  claim @is_held_once(result) and identical(@item(result), some(old item))
  claim @graph.keeps_reachable(old @graph) and keeps_items(old @items, @items)
  claim @keeps_buffers(old self)
  claim ledger.keeps_unreleased_weights(old @ledger.entries, @ledger.entries)
  claim @ledger.accounts[kind].total == old @ledger.accounts[kind].total + amount

  id = @ledger.open(kind, amount)
  put_or_push(edit @items, id, some(item))
  @finish_object(@graph.allocate(links, id), value)
}

// Collects as request would, and passes every queued resource to close, once. It succeeds if a
// request for this amount would then be granted, even if it leaves a stuck resource queued.
// Otherwise it fails with close's first failure, if there was one. It fails with CloseFirst only
// while you hold a Release.
pub fn Collector.make_room<Value: Plain, Item: Owned, E>(
  edit self,
  kind: Kind,
  amount: Size,
  close: fn(edit Item) fails E,
) fails CloseFirst | Refused | E {
  claim if fails Refused { @is_exhausted() and not @has_room(kind, amount) }
  claim succeeds == @has_room(kind, amount)

  // A resource that won't close never denies room that a collection could find.
  claim if fails and not fails CloseFirst { @has_no_garbage() }
  claim if fails CloseFirst(_) { @has_no_garbage() or @has_room_coming(kind.index, amount) } by {
    settled_has_no_garbage(self)
  }

  var failures = Failures<E> {}
  if @ledger.shortfall(kind.index, amount) > 0 {
    @recover_room(kind.index, amount, edit failures, close)
  }

  // The answer is now a request's. Even if that's granted, a collection may have been due.
  @admit(kind.index, amount)
  @close_untried(edit failures, close)
}

// Collects and closes for an amount that doesn't fit. It fails with close's first failure if the
// amount still doesn't fit once there's nothing left to find.
fn Collector.recover_room<Value: Plain, Item: Owned, E>(
  edit self,
  kind: Size,
  amount: Size,
  edit failures: Failures<E>,
  close: fn(edit Item) fails E,
) fails E {
  claim @graph.keeps_reachable(old @graph) and @keeps_buffers(old self)
  claim if fails { @has_no_garbage() and @ledger.shortfall(kind, amount) > 0 }

  cause: Cause = :resources(kind, :shortfall)
  young_before = @young_collections
  @collect_until_covered(kind, amount, cause)
  loop {
    invariant @graph.keeps_reachable(old @graph) and @keeps_buffers(old self)

    // Enough has been queued, or a full collection has run, so only a failure calls for more.
    @close_untried(edit failures, close)
    shortfall = @ledger.shortfall(kind, amount)
    if shortfall <= 0 or failures.first is none { return }
    if @graph.is_settled { break }

    // After a failure, a release that the caller has taken isn't counted on, so this looks for the
    // whole shortfall. It runs one collection at a time, since what that finds may be stuck too.
    has_tried_young = @young_collections > young_before
    @run_collection(@scope_to_find(kind, shortfall, has_tried_young), cause)
  }

  proof settled_has_no_garbage(self)
  failures.pass_on_first()
}

// Runs the collections that a request calls for, and then fails unless it fits.
inline fn Collector.admit(edit self, kind: Size, amount: Size) fails CloseFirst | Refused {
  claim succeeds == (old @ledger.shortfall(kind, amount) <= 0)
  claim @has_only_collected(old self) and @keeps_buffers(old self)
  claim if fails Refused { @is_exhausted() }

  // It never says to wait for nothing.
  claim if fails CloseFirst { @ledger.pending_count > 0 }

  // Nor does it stop short of a full collection for the sake of a stuck resource.
  claim if fails CloseFirst { @graph.is_settled or @has_room_coming(kind, amount) }

  if @ledger.shortfall(kind, amount) <= 0 {
    if @kinds[kind].pacer.due(@load(kind)) is some(scope) {
      @run_collection(scope, :resources(kind, :due))
    }

    return
  }

  @prepare_refusal(kind, amount, :resources(kind, :shortfall))
  account = @ledger.accounts[kind]
  fail Refused { kind_name: @kinds[kind].name, amount, in_use: account.total, limit: account.limit }
}

// Does all that has to come before an amount is refused. It returns only if there's no more room
// to be had, and fails while any release is unfinished.
fn Collector.prepare_refusal(edit self, kind: Size, amount: Size, cause: Cause) fails CloseFirst {
  require @ledger.shortfall(kind, amount) > 0
  claim @has_only_collected(old self) and @keeps_buffers(old self)
  claim if succeeds { @is_exhausted() }
  claim if fails { @ledger.pending_count > 0 }
  claim if fails { @graph.is_settled or @has_room_coming(kind, amount) }

  @collect_until_covered(kind, amount, cause)
  if @ledger.pending_count > 0 { fail CloseFirst {} }

  // With nothing pending, a collection would still be needed unless there's nothing to find.
  prove every entry in @ledger.entries { not entry.stage.is_pending }
  proof settled_has_no_garbage(self)
}

// Collects until the releases that aren't stuck cover this amount's shortfall, or there's nothing
// to find. That takes at most a young collection and then a full one.
fn Collector.collect_until_covered(edit self, kind: Size, amount: Size, cause: Cause) {
  claim @has_only_collected(old self) and @keeps_buffers(old self)
  claim @graph.is_settled or @has_room_coming(kind, amount)

  needed = @needed_from_collection(kind, amount) else return
  @run_collection(@scope_to_find(kind, needed, has_tried_young: false), cause)
  if @needed_from_collection(kind, amount) is not none { @run_collection(:full, cause) }
}

// Which collection to run next, when this much of a kind has to be found.
fn Collector.scope_to_find(self, kind: Size, needed: Int, has_tried_young: Bool) -> Scope {
  is_young = not has_tried_young and @kinds[kind].pacer.expects_young_to_free(@load(kind), needed)
  if is_young { :young } else { :full }
}

// How much a collection would have to find for this amount to fit. It's none if the releases
// that aren't stuck are enough, or if there's nothing to find.
fn Collector.needed_from_collection(self, kind: Size, amount: Size) -> Int? {
  needed = @ledger.shortfall(kind, amount) - @ledger.accounts[kind].coming()
  if needed > 0 and not @graph.is_settled { needed } else { none }
}

fn Collector.load(self, kind: Size) -> Load {
  account = @ledger.accounts[kind]
  Load { young: account.young, old: account.old, has_old: account.old_count > 0 }
}

// Returns another view of the same resource, held once. It weighs nothing more, and it keeps the
// resource open but not the first view alive.
pub fn Collector.share(edit self, view: Handle, take value: Value, links: u32 = 0) -> Handle
    fails NotOpen {
  claim ledger.same_totals(old @ledger.accounts, @ledger.accounts)
  claim fails == ((old self).item(view) is none)
  claim if succeeds {
    @is_held_once(result) and @open_resource(result) == (old self).open_resource(view)
  }

  id = @open_resource(view) else fail NotOpen {}
  @ledger.add_view(id)
  @finish_object(@graph.allocate(links, id), value)
}

fn Collector.open_resource(self, view: Handle) -> u32? {
  require @has(view)
  claim never panics

  id = try @graph.resource(view)
  if @ledger.entries[id].stage.is_open { id } else { none }
}

// Returns the view's resource to read or edit in place, or none if it has no open one.
pub fn Collector.item(self, view: Handle) -> edit Item? { try @items[try @open_resource(view)] }

// Returns the kind and amount of the view's resource, or none if it has no open one.
pub fn Collector.weight(self, view: Handle) -> Weight? {
  claim (result is none) == (@item(view) is none)

  entry = @ledger.entries[try @open_resource(view)]
  Weight { kind: Kind { index: entry.kind }, amount: entry.amount }
}

// Changes the view's resource in place, for all of its views. Growing is a request for the
// difference, moving is a request to the new kind for the whole amount, and shrinking collects
// nothing. It calls action only if there's room, and if that fails, the resource counts as before.
// This doesn't hold the view, so it also fails with NotOpen if its own collection takes it.
pub fn Collector.change<Value: Plain, Item: Owned, E>(
  edit self,
  view: Handle,
  amount: Size,
  action: fn(edit Item) fails E,
  kind: Kind? = none,
) fails NotOpen | CloseFirst | Refused | E {
  spec changed = old @open_resource(view)

  claim (fails NotOpen) == (changed is none or not @has(view))
  claim if changed is none { identical(self, old self) }
  claim if fails Refused { @is_exhausted() }
  claim if old @graph.is_settled { @graph.is_settled }

  claim if (old self).weight(view) is some(before) {
    after = Weight { kind: kind else before.kind, amount }
    extra = extra_room(before, after)
    (if succeeds { @weight(view) == after })
      and (if fails CloseFirst(_) or fails Refused(_) { not @has_room(after.kind, extra) })
      and (if fails CloseFirst(_) {
        @has_no_garbage() or @has_room_coming(after.kind.index, extra)
      })
      and if after.kind == before.kind and extra == 0 {
        identical(@graph, old @graph) and @stats() == old @stats()
      }
  }

  // It happens whole or not at all, and to no other resource.
  claim @keeps_resources(old self) and @ledger.keeps_viewed_stages(old @ledger)
  claim if fails {
    ledger.same_weights(old @ledger.entries, @ledger.entries)
      and ledger.same_totals(old @ledger.accounts, @ledger.accounts)
  }

  claim if fails NotOpen(_) or fails CloseFirst(_) or fails Refused(_) {
    identical(@items, old @items)
  }

  claim every id, entry in old @ledger.entries {
    if changed is some(changed_id) and id != changed_id {
      ledger.same_weight(entry, @ledger.entries[id]) and identical(@items[id], (old @items)[id])
    }
  }

  id = @open_resource(view) else fail NotOpen {}
  was = @ledger.entries[id]
  target = kind?.index else was.kind
  if room_needed(was, target, amount) is some(needed) {
    @admit(target, needed) catch e {
      if @has(view) { fail e }
    }

    if not @has(view) { fail NotOpen {} }
  }

  edit item = @items[id] else panic("an open resource has its item")
  action(edit item)

  @ledger.change(id, target, amount)
  if @ledger.entries[id].stage is :old {
    @kinds[was.kind].pacer.give_up(was.amount)
    @kinds[target].pacer.take_back(amount)
  }
}

// What a change has to request of its new kind, or none if it makes no request.
fn room_needed(was: Entry, kind: Size, amount: Size) -> Size? {
  if kind != was.kind { return amount }
  if amount > was.amount { amount - was.amount } else { none }
}

// Queues the view's resource now, which closes it for all of its views. Returns false if it has no
// open one.
pub fn Collector.close(edit self, view: Handle) -> ignorable Bool {
  spec closed = old @open_resource(view)

  claim result == (closed is not none) and @item(view) is none
  claim if closed is some(id) {
    ledger.moved(old @ledger.entries, @ledger.entries, id, :queued)
  } else {
    @ledger.entries == old @ledger.entries
  }

  @graph.resource(view) is some(id) and @ledger.close(id)
}

// Queues every open resource. Do this before you exit, if there are files to remove.
pub fn Collector.close_all(edit self) {
  claim ledger.has_queued_open(old @ledger.entries, @ledger.entries, @ledger.entries.size)

  for id in 0..@ledger.entries.size {
    invariant ledger.has_queued_open(old @ledger.entries, @ledger.entries, id)

    _ = @ledger.close(u32(id))
  }
}

// Collects now. You needn't call this, but an idle moment is a good time for a full collection.
pub fn Collector.collect(edit self, scope: Scope) {
  claim @has_run_full(old self) == (scope is :full)
  claim if scope is :full {
    @has_no_garbage() and every handle: Handle { @has(handle) == (old self).is_reachable(handle) }
  }

  @run_collection(scope, :caller)
  proof settled_has_no_garbage(self)
}

// Runs one collection, and has every pacer learn from it.
fn Collector.run_collection(edit self, asked: Scope, cause: Cause) {
  claim @has_only_collected(old self)
  claim if asked is :full or cause is :caller { @has_run_full(old self) == (asked is :full) }
  claim @graph.is_settled == (@has_run_full(old self) or old @graph.is_settled)

  replaced_young = asked is :young and @replaces_young(cause)
  scope: Scope = if replaced_young { :full } else { asked }
  if scope is :young { @young_collections += 1 } else { @full_collections += 1 }

  objects = @free_garbage(scope)
  @ledger.age()
  @teach_pacers(Outcome { scope, replaced_young, tally: objects, after: @graph.load() }, cause)
}

// Whether a full collection for some kind's turnover should take the place of this young one. Only
// the caller is sure to get a young collection by asking for one.
fn Collector.replaces_young(self, cause: Cause) -> Bool {
  cause is not :caller and @kinds.any(kind => kind.pacer.wants_to_replace_young())
}

// Frees the dead objects in scope, and queues each resource that loses its last view. It sets each
// kind's tally, and returns the objects' own.
inline fn Collector.free_garbage(edit self, scope: Scope) -> Tally {
  claim @has_only_collected(old self)
  claim @graph.is_settled == (scope is :full or old @graph.is_settled)

  swept = @graph.collect(scope, replace(edit @spare_ids, []))
  for edit kind in @kinds { kind.tally.freed = graph.no_load }
  @lost_old_view.mark(swept.died_old)
  for at, id in swept.died {
    // A resource that still has a view stays as it was.
    invariant @ledger.keeps_viewed_stages(old @ledger)
    invariant every other in 0..graph.no_resource {
      @ledger.views(other) + swept.died[..at].count(each => each == other)
        == (old @ledger).views(other)
    }

    if @ledger.remove_view(id) {
      Entry { kind, amount, .. } = @ledger.entries[id]
      @kinds[kind].tally.freed.add(amount, is_old: @lost_old_view.has(id))
    }
  }

  @lost_old_view.unmark(swept.died_old)
  @spare_ids = take swept.died
  for kind in 0..@kinds.size { @kinds[kind].tally.survived = @load(kind) }
  Tally { freed: swept.freed, survived: swept.survived }
}

// Gives the objects' outcome to their pacer, and the like for each kind to its own.
inline fn Collector.teach_pacers(edit self, objects: Outcome, cause: Cause) {
  @heap_pacer.learn(objects, if cause == :heap { :due } else { none })
  @heap_quiet_until = 0
  for kind in 0..@kinds.size {
    outcome = Outcome { ..objects, tally: @kinds[kind].tally, after: @load(kind) }
    reason = if cause is :resources(asker, why) and asker == kind { some(why) } else { none }
    @kinds[kind].pacer.learn(outcome, reason)
  }
}

// A set of resources' ids, which takes no longer to empty than it did to fill.
type Marks { is_marked: List<Bool> = [] }

fn Marks.has(self, id: u32) -> Bool { id < @is_marked.size and @is_marked[id] }

fn Marks.mark(edit self, ids: [u32]) {
  @is_marked.grow_to(Int(ids.max() else return) + 1, false)
  for id in ids { @is_marked[id] = true }
}

fn Marks.unmark(edit self, ids: [u32]) {
  for id in ids { @is_marked[id] = false }
}

// Takes the resource that has been in the release queue longest.
pub fn Collector.next_release(edit self) -> Release<Item>? {
  claim result?.id == (old @ledger.queue).first()
  claim if result is some(release) {
    identical(some(release.item), (old @items)[release.id])
      and identical(@items, (old @items).with_item_at(release.id, none))
  } else {
    identical(@items, old @items)
  }

  id = try @ledger.start_release()
  Release { item: @items[id].take() else panic("a queued resource has its item"), id }
}

// Says that you've closed the resource, so that it no longer counts. Returns what's left of it.
pub fn Collector.complete(edit self, take release: Release<Item>) -> Item {
  claim identical(result, old release.item) and @ledger.entries[old release.id].stage is :released

  Release { item, id } = take release
  @ledger.finish_release(id)
  item
}

// Says that you couldn't close the resource. It goes to the back of the queue, and still counts.
// From now on it's stuck, so no request relies on the room that it would give.
pub fn Collector.put_back(edit self, take release: Release<Item>) {
  claim identical(@items[old release.id], some(old release.item))

  Release { item, id } = take release
  @ledger.requeue(id)
  @items[id] = item
}

// Passes each queued resource to close once, in order, and completes it. Those that close fails on
// are put back, and the first failure is passed on once all have been tried.
pub fn Collector.close_queued<Value: Plain, Item: Owned, E>(edit self, close: fn(edit Item) fails E)
    fails E {
  claim succeeds == @ledger.queue.is_empty()
  claim every id in @ledger.queue { @ledger.entries[id].is_stuck }
  claim ledger.has_only_tried(old @ledger.entries, @ledger.entries)
  claim @keeps_open(old self) and identical(@graph, old @graph)
  claim ledger.totals_only_fell(old @ledger.accounts, @ledger.accounts)

  var failures = Failures<E> {}
  @close_untried(edit failures, close)
  failures.pass_on_first()
}

// The resources that a closer has failed on during one call. They're at the front of the queue.
type Failures<E> { count: Size = 0, first: E? = none }

fn Failures.pass_on_first(edit self) fails E {
  if @first.take() is some(e) { fail e }
}

// Passes the rest of the queue to close, and adds those that it fails on to the failures.
inline fn Collector.close_untried<Value: Plain, Item: Owned, E>(
  edit self,
  edit failures: Failures<E>,
  close: fn(edit Item) fails E,
) {
  claim if old failures.count == 0 and old failures.first is none {
    @ledger.queue.is_empty() == (failures.first is none)
  }

  claim every id in @ledger.queue { @ledger.entries[id].is_stuck }
  claim ledger.has_only_tried(old @ledger.entries, @ledger.entries)
  claim @keeps_open(old self) and identical(@graph, old @graph)
  claim ledger.totals_only_fell(old @ledger.accounts, @ledger.accounts)

  // The earlier failures go round the queue too, so that they stay ahead of the new ones.
  tried = failures.count
  size = @ledger.queue.size
  for at in 0..size {
    invariant @ledger.queue.size >= size - at
    invariant if tried == 0 and old failures.first is none {
      (@ledger.queue.size == size - at) == (failures.first is none)
    }

    invariant every i in size - at..@ledger.queue.size {
      @ledger.entries[@ledger.queue[i]].is_stuck
    }

    invariant ledger.totals_only_fell(old @ledger.accounts, @ledger.accounts)
    invariant ledger.has_only_tried(old @ledger.entries, @ledger.entries)
    invariant @keeps_open(old self)

    if at < tried {
      @ledger.requeue_first()
      continue
    }

    @close_first(close) catch e {
      failures.count += 1
      if failures.first is none { failures.first = e }
    }
  }
}

// Passes the first queued resource to close, and completes it or puts it back.
fn Collector.close_first<Value: Plain, Item: Owned, E>(edit self, close: fn(edit Item) fails E)
    fails E {
  require not @ledger.queue.is_empty()
  claim @ledger.has_tried_first(old @ledger, is_put_back: fails)
  claim @keeps_open(old self) and identical(@graph, old @graph)
  claim ledger.totals_only_fell(old @ledger.accounts, @ledger.accounts)

  var release = @next_release() else panic("the queue isn't empty")
  close(edit release.item) catch e {
    @put_back(release)
    fail e
  }

  _ = @complete(release)
}

// The claims above are written in terms of these definitions.

// The object is held, or a chain of links leads to it from one that is.
spec fn Collector.is_reachable(self, handle: Handle) -> Bool { @graph.is_reachable(handle) }

spec fn Collector.is_held_once(self, handle: Handle) -> Bool {
  @is_reachable(handle) and @graph.holds(handle) == 1
}

// Every object that was reachable is still here, and has the same item.
spec fn Collector.keeps_buffers(self, before: Collector<Value, Item>) -> Bool {
  every handle: Handle {
    if before.is_reachable(handle) {
      @has(handle) and identical(@item(handle), before.item(handle))
    }
  }
}

// Every object that was reachable is still a view of the same open resource, or of none.
spec fn Collector.keeps_resources(self, before: Collector<Value, Item>) -> Bool {
  every handle: Handle {
    if before.is_reachable(handle) {
      @has(handle) and @open_resource(handle) == before.open_resource(handle)
    }
  }
}

// What any number of collections leave alone.
spec fn Collector.has_only_collected(self, before: Collector<Value, Item>) -> Bool {
  @graph.keeps_reachable(before.graph)
    and @graph.has_only_freed(before.graph)
    and ledger.same_totals(before.ledger.accounts, @ledger.accounts)
    and identical(@items, before.items)
    and @ledger.keeps_viewed_stages(before.ledger)
    and ledger.same_weights(before.ledger.entries, @ledger.entries)
}

spec fn Collector.has_run_full(self, before: Collector<Value, Item>) -> Bool {
  @full_collections > before.full_collections
}

// The same resources are open, and have the same items.
spec fn Collector.keeps_open(self, before: Collector<Value, Item>) -> Bool {
  @items.size == before.items.size == @ledger.entries.size == before.ledger.entries.size
    and every id, entry in before.ledger.entries {
      @ledger.entries[id].stage.is_open == entry.stage.is_open
        and if entry.stage.is_open { identical(@items[id], before.items[id]) }
    }
}

spec fn keeps_items<Item: Exact>(before: [Item?], after: [Item?]) -> Bool {
  before.size <= after.size
    and every id, item in before { item is none or identical(after[id], item) }
}

spec fn Collector.total(self, kind: Kind) -> Int { @ledger.accounts[kind.index].total }

// This doesn't call shortfall, which is what the code decides by.
spec fn Collector.has_room(self, kind: Kind, amount: Size) -> Bool {
  @total(kind) + amount <= @limit(kind)
}

// How much more the new kind has to hold after a change.
spec fn extra_room(before: Weight, after: Weight) -> Size {
  max(after.amount - if before.kind == after.kind { before.amount } else { 0 }, 0)
}

// What will still count once the pending releases that aren't stuck are completed.
spec fn Collector.staying(self, kind: Int) -> Int {
  ledger.amount_at(@ledger.entries, kind, :young)
    + ledger.amount_at(@ledger.entries, kind, :old)
    + ledger.stuck_amount(@ledger.entries, kind)
}

// The amount will fit by then.
spec fn Collector.has_room_coming(self, kind: Int, amount: Size) -> Bool {
  @staying(kind) + amount <= @ledger.accounts[kind].limit
}

// Every object is reachable, and every open resource has a reachable view.
spec fn Collector.has_no_garbage(self) -> Bool {
  @graph.has_no_garbage() and every id, entry in @ledger.entries {
    if entry.stage.is_open { @graph.has_reachable_view(id) }
  }
}

// A full collection has run since anything was last let go, it left no garbage, and every release
// has been completed.
spec fn Collector.is_exhausted(self) -> Bool {
  @graph.is_settled
    and @has_no_garbage()
    and every entry in @ledger.entries { not entry.stage.is_pending }
}

proof fn settled_has_no_garbage<Value: Plain, Item: Owned>(heap: Collector<Value, Item>) {
  claim if heap.graph.is_settled { heap.has_no_garbage() }
}
