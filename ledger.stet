// Counts the outside resources of each kind, and takes each one from open to released.

// A resource is young until it has survived two collections. Either way it's open. It's closing
// once the tool has taken it from the queue, and released when the tool says that it has closed it.
pub table Stage | is_open: Bool | is_pending: Bool {
  young         | true          | false
  old           | true          | false
  queued        | false         | true
  closing       | false         | true
  released      | false         | false
}

// A resource is stuck from when it's first put back until it's released, even while it's being
// tried again.
pub data Entry { kind: Size, amount: Size, views: Size, stage: Stage, is_stuck: Bool = false }

pub data Account {
  limit: Size,
  total: Size = 0,
  young: Size = 0,
  old: Size = 0,
  stuck: Size = 0,
  // How many resources are old, including empty ones.
  old_count: Size = 0,
}

// The amount that's queued or closing.
pub fn Account.pending(self) -> Int { @total - @young - @old }

// The room that's expected back. A stuck resource may never give its own.
pub fn Account.coming(self) -> Int { @pending() - @stuck }

// These two are the only ways that the young and old figures change. A resource is removed as it
// was, and added as it is now. The total is separate, since it goes on counting a closed one.
inline fn Account.add_open(edit self, entry: Entry) {
  if entry.stage is :old {
    @old += entry.amount
    @old_count += 1
  } else {
    @young += entry.amount
  }
}

inline fn Account.remove_open(edit self, entry: Entry) {
  if entry.stage is :old {
    @old -= entry.amount
    @old_count -= 1
  } else {
    @young -= entry.amount
  }
}

// A resource's id is its index in entries. An id is reused once the resource has been released and
// has no views left.
pub type Ledger {
  pub readonly accounts: List<Account> = [],
  pub readonly entries: List<Entry> = [],
  pub readonly queue: Deque<u32> = Deque(),
  // How many resources, of all kinds, are queued or closing.
  pub readonly pending_count: Size = 0,
  vacant: List<u32> = [],
  // The resources opened since the last collection, and those that have survived just one. Each
  // has a view until the next collection, so its id can't be reused while it's listed.
  newcomers: List<u32> = [],
  survivors: List<u32> = [],
}
  claim every kind, account in @accounts {
    account.total == unreleased_amount(@entries, kind) and account.total <= account.limit
  }

  claim every kind, account in @accounts { account.pending() == pending_amount(@entries, kind) }
  claim every kind, account in @accounts {
    account.young == amount_at(@entries, kind, :young)
      and account.old == amount_at(@entries, kind, :old)
  }

  claim every kind, account in @accounts {
    account.old_count == @entries.count(entry => entry.kind == kind and entry.stage is :old)
  }

  claim every kind, account in @accounts { account.stuck == stuck_amount(@entries, kind) }
  claim every entry in @entries {
    if entry.is_stuck { entry.stage.is_pending }
  }

  claim @pending_count == @entries.count(entry => entry.stage.is_pending)
  claim every entry in @entries { entry.kind < @accounts.size }

  // A resource that has lost its last view doesn't stay open.
  claim every entry in @entries {
    if entry.stage.is_open { entry.views > 0 }
  }

  // The queue has every queued resource, once, and nothing else.
  claim every id in @queue { id < @entries.size and @entries[id].stage is :queued }
  claim every i in 0..@queue.size {
    every j in 0..i { @queue[i] != @queue[j] }
  }
  claim @queue.size == @entries.count(entry => entry.stage is :queued)

  claim every id in @vacant { id < @entries.size and is_vacant(@entries[id]) }
  claim every i in 0..@vacant.size {
    every j in 0..i { @vacant[i] != @vacant[j] }
  }

pub spec fn unreleased_amount(entries: [Entry], kind: Int) -> Int {
  entries.sum(entry => if entry.kind == kind and entry.stage is not :released {
    entry.amount
  } else {
    0
  })
}

pub spec fn amount_at(entries: [Entry], kind: Int, stage: Stage) -> Int {
  entries.sum(entry => if entry.kind == kind and entry.stage == stage { entry.amount } else { 0 })
}

pub spec fn pending_amount(entries: [Entry], kind: Int) -> Int {
  entries.sum(entry => if entry.kind == kind and entry.stage.is_pending { entry.amount } else { 0 })
}

pub spec fn stuck_amount(entries: [Entry], kind: Int) -> Int {
  entries.sum(entry => if entry.kind == kind and entry.is_stuck { entry.amount } else { 0 })
}

pub spec fn Ledger.views(self, id: Int) -> Int {
  if 0 <= id < @entries.size { @entries[id].views } else { 0 }
}

// No resource has gained a view, and one that still has a view is open if and only if it was.
pub spec fn Ledger.keeps_viewed_stages(self, before: Ledger) -> Bool {
  @entries.size == before.entries.size and every id, entry in @entries {
    entry.views <= before.entries[id].views
      and if entry.views > 0 { entry.stage.is_open == before.entries[id].stage.is_open }
  }
}

pub spec fn same_weight(before: Entry, after: Entry) -> Bool {
  after.kind == before.kind and after.amount == before.amount
}

// The same resources count, each with the same kind and amount.
pub spec fn same_weights(before: [Entry], after: [Entry]) -> Bool {
  after.size == before.size and every id, entry in before {
    same_weight(entry, after[id]) and (after[id].stage is :released) == (entry.stage is :released)
  }
}

// A released resource's id may have gone to another.
pub spec fn keeps_unreleased_weights(before: [Entry], after: [Entry]) -> Bool {
  before.size <= after.size
    and every id, entry in before { entry.stage is :released or same_weight(entry, after[id]) }
}

pub spec fn keeps_limits(before: [Account], after: [Account]) -> Bool {
  before.size <= after.size and every kind, account in before { after[kind].limit == account.limit }
}

pub spec fn same_totals(before: [Account], after: [Account]) -> Bool {
  after.size == before.size and every kind, account in before {
    after[kind].total == account.total and after[kind].limit == account.limit
  }
}

pub spec fn totals_only_fell(before: [Account], after: [Account]) -> Bool {
  after.size == before.size and every kind, account in before {
    after[kind].total <= account.total and after[kind].limit == account.limit
  }
}

// Whether all the entries that there were are unchanged, apart from this one.
spec fn others_kept(before: [Entry], after: [Entry], id: Int) -> Bool {
  after.size == max(before.size, id + 1)
    and every at, entry in before { at == id or after[at] == entry }
}

// Whether this entry has moved to this stage, and nothing else has changed.
pub spec fn moved(before: [Entry], after: [Entry], id: Int, stage: Stage) -> Bool {
  0 <= id < before.size
    and others_kept(before, after, id)
    and after[id] == at_stage(before[id], stage)
}

// A resource that's queued for a second time is stuck until it's released.
spec fn at_stage(entry: Entry, stage: Stage) -> Entry {
  Entry {
    ..entry,
    stage,
    is_stuck: if stage is :queued {
      entry.stage.is_pending
    } else {
      entry.is_stuck and stage.is_pending
    },
  }
}

// Whether each open resource with an id below end has been queued, and nothing else has changed.
pub spec fn has_queued_open(before: [Entry], after: [Entry], end: Int) -> Bool {
  after.size == before.size and every id, entry in before {
    after[id]
      == if id < end and entry.stage.is_open { Entry { ..entry, stage: :queued } } else { entry }
  }
}

// Whether the only change is that some queued resources have been released or put back.
pub spec fn has_only_tried(before: [Entry], after: [Entry]) -> Bool {
  after.size == before.size and every id, entry in before {
    after[id] == entry
      or (entry.stage is :queued
        and (after[id] == at_stage(entry, :released) or after[id] == at_stage(entry, :queued)))
  }
}

// Whether the only change is that the first queued resource has been released or put back.
pub spec fn Ledger.has_tried_first(self, before: Ledger, is_put_back: Bool) -> Bool {
  rest = before.queue.size - 1
  rest >= 0
    and @queue.size == rest + Int(is_put_back)
    and (every i in 0..rest { @queue[i] == before.queue[i + 1] })
    and (if is_put_back { @queue[rest] == before.queue[0] })
    and moved(
      before.entries,
      @entries,
      before.queue[0],
      if is_put_back { :queued } else { :released },
    )
}

fn is_vacant(entry: Entry) -> Bool { entry.stage is :released and entry.views == 0 }

pub fn Ledger.new() -> Ledger { Ledger {} }

pub fn Ledger.add_kind(edit self, limit: Size) -> Size {
  @accounts.push(Account { limit })
  @accounts.size - 1
}

pub fn Ledger.set_limit(edit self, kind: Size, limit: Size) {
  require @accounts[kind].total <= limit

  @accounts[kind].limit = limit
}

// How much has to be released before this amount fits. It fits if that isn't positive.
pub fn Ledger.shortfall(self, kind: Size, amount: Size) -> Int {
  @accounts[kind].total + amount - @accounts[kind].limit
}

// Records a new resource with one view, and returns its id.
pub fn Ledger.open(edit self, kind: Size, amount: Size) -> u32 {
  require @shortfall(kind, amount) <= 0

  // It never takes the id of a resource that's unreleased or has a view.
  claim result == old @entries.size or is_vacant((old @entries)[result])
  claim @entries[result] == Entry { kind, amount, views: 1, stage: :young }
  claim others_kept(old @entries, @entries, result)

  entry = Entry { kind, amount, views: 1, stage: :young }
  @accounts[kind].total += amount
  @accounts[kind].add_open(entry)
  if @vacant.pop() is some(id) {
    @entries[id] = entry
    @newcomers.push(id)
    return id
  }

  id = u32(@entries.size)
  @entries.push(entry)
  @newcomers.push(id)
  id
}

// Gives an open resource a new kind and amount. It keeps its age and its views.
pub fn Ledger.change(edit self, id: u32, kind: Size, amount: Size) {
  require @entries[id].stage.is_open
  require @shortfall(kind, amount)
    <= if kind == @entries[id].kind { @entries[id].amount } else { 0 }
  claim @entries[id] == Entry { ..(old @entries)[id], kind, amount }
  claim others_kept(old @entries, @entries, id) and keeps_limits(old @accounts, @accounts)

  edit entry = @entries[id]
  @accounts[entry.kind].remove_open(entry)
  @accounts[entry.kind].total -= entry.amount
  entry.kind = kind
  entry.amount = amount
  @accounts[kind].total += amount
  @accounts[kind].add_open(entry)
}

pub fn Ledger.add_view(edit self, id: u32) {
  require @entries[id].stage.is_open
  claim @accounts == old @accounts and others_kept(old @entries, @entries, id)
  claim @entries[id] == Entry { ..(old @entries)[id], views: old @entries[id].views + 1 }

  @entries[id].views += 1
}

// Queues the resource if that was its last view and it's still open, and returns whether it did.
pub fn Ledger.remove_view(edit self, id: u32) -> ignorable Bool {
  require @entries[id].views > 0
  spec was = old @entries[id]

  claim result == (was.views == 1 and was.stage.is_open)
  claim others_kept(old @entries, @entries, id)
  claim @entries[id] == Entry {
    ..was,
    views: was.views - 1,
    stage: if was.views == 1 and was.stage.is_open { :queued } else { was.stage },
  }

  is_queued = @entries[id].views == 1 and @close(id)
  @entries[id].views -= 1
  if is_vacant(@entries[id]) { @vacant.push(id) }
  is_queued
}

// Notes that the open resources have survived a collection, once its dead views have been removed.
// A resource doesn't go by its views' ages, since one that's passed from crop to crop would never
// grow old, and would count against every young collection.
pub fn Ledger.age(edit self) {
  claim @keeps_viewed_stages(old self) and same_totals(old @accounts, @accounts)
  claim every id, entry in old @entries {
    @entries[id] == entry
      or (entry.stage is :young and @entries[id] == Entry { ..entry, stage: :old })
  }

  while @survivors.pop() is some(id) { @promote(id) }
  while @newcomers.pop() is some(id) {
    if @entries[id].stage.is_open { @survivors.push(id) }
  }
}

fn Ledger.promote(edit self, id: u32) {
  claim if old @entries[id].stage is :young {
    moved(old @entries, @entries, id, :old)
  } else {
    @entries == old @entries
  }

  edit entry = @entries[id]
  if entry.stage is not :young { return }
  @accounts[entry.kind].remove_open(entry)
  entry.stage = :old
  @accounts[entry.kind].add_open(entry)
}

// Queues the resource, or returns false if it's no longer open.
pub fn Ledger.close(edit self, id: u32) -> Bool {
  claim result == old @entries[id].stage.is_open
  claim if result { moved(old @entries, @entries, id, :queued) } else { identical(self, old self) }

  edit entry = @entries[id]
  if not entry.stage.is_open { return false }
  @accounts[entry.kind].remove_open(entry)
  entry.stage = :queued
  @queue.push_back(id)
  @pending_count += 1
  true
}

pub fn Ledger.start_release(edit self) -> u32? {
  claim result == (old @queue).first() and identical(@accounts, old @accounts)
  claim if result is some(id) {
    moved(old @entries, @entries, id, :closing)
  } else {
    @entries == old @entries
  }

  id = try @queue.pop_front()
  prove every i in 0..@queue.size { @queue[i] == (old @queue)[i + 1] and @queue[i] != id }
  @entries[id].stage = :closing
  id
}

// Puts a resource that couldn't be closed at the back of the queue.
pub fn Ledger.requeue(edit self, id: u32) {
  require @entries[id].stage is :closing
  claim moved(old @entries, @entries, id, :queued) and same_totals(old @accounts, @accounts)

  edit entry = @entries[id]
  entry.stage = :queued
  if not entry.is_stuck { @accounts[entry.kind].stuck += entry.amount }
  entry.is_stuck = true
  @queue.push_back(id)
}

// Sends the first queued resource to the back, as if it had been taken and put back.
pub fn Ledger.requeue_first(edit self) {
  claim @has_tried_first(old self, is_put_back: true) and same_totals(old @accounts, @accounts)

  @requeue(@start_release() else panic("the queue is empty"))
}

pub fn Ledger.finish_release(edit self, id: u32) {
  require @entries[id].stage is :closing
  claim moved(old @entries, @entries, id, :released) and totals_only_fell(old @accounts, @accounts)

  edit entry = @entries[id]
  entry.stage = :released
  @accounts[entry.kind].total -= entry.amount
  if entry.is_stuck { @accounts[entry.kind].stuck -= entry.amount }
  entry.is_stuck = false
  @pending_count -= 1
  if entry.views == 0 { @vacant.push(id) }
}
