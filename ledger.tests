test "a shared resource is counted once, until its release is finished" {
  var ledger = Ledger.new()
  kind = ledger.add_kind(100)
  id = ledger.open(kind, 60)
  ledger.add_view(id)
  ledger.remove_view(id)
  expect ledger.accounts[kind].total == 60 and ledger.start_release() is none

  ledger.remove_view(id)
  expect ledger.start_release() == id and ledger.start_release() is none
  expect ledger.shortfall(kind, 50) == 10 and ledger.accounts[kind].pending() == 60

  ledger.finish_release(id)
  expect ledger.accounts[kind].total == 0 and ledger.pending_count == 0
}

test "a closed resource isn't queued again, and keeps its id while it has a view" {
  var ledger = Ledger.new()
  kind = ledger.add_kind(100)
  id = ledger.open(kind, 60)
  expect ledger.close(id) and not ledger.close(id)
  expect ledger.start_release() == id
  ledger.finish_release(id)
  expect ledger.open(kind, 1) != id

  ledger.remove_view(id)
  expect ledger.start_release() is none
  expect ledger.open(kind, 1) == id
}

test "a steady turnover of resources needs no more memory" {
  var ledger = Ledger.new()
  kind = ledger.add_kind(100)
  for _ in 0..100 {
    ledger.remove_view(ledger.open(kind, 60))
    ledger.finish_release(ledger.start_release() else panic("its last view is gone"))
  }

  expect ledger.entries.size == 1
}

test "a resource's weight moves to the old side once, when it has survived two collections" {
  var ledger = Ledger.new()
  kind = ledger.add_kind(100)
  ledger.add_view(ledger.open(kind, 60))
  ledger.age()
  _ = ledger.open(kind, 5)
  ledger.age()
  expect ledger.accounts[kind] == Account { limit: 100, total: 65, young: 5, old: 60, old_count: 1 }
  ledger.age()
  expect ledger.accounts[kind] == Account { limit: 100, total: 65, young: 0, old: 65, old_count: 2 }
}

test "a resource doesn't take on the age of the last one that had its id" {
  var ledger = Ledger.new()
  kind = ledger.add_kind(100)
  id = ledger.open(kind, 60)
  for _ in 0..each(0..3) { ledger.age() }
  ledger.remove_view(id)
  ledger.age()
  ledger.finish_release(ledger.start_release() else panic("its last view is gone"))
  expect ledger.open(kind, 5) == id
  ledger.age()
  expect ledger.accounts[kind].young == 5
}

test "a stuck resource's room isn't expected, and the next one to have its id isn't stuck" {
  var ledger = Ledger.new()
  kind = ledger.add_kind(100)
  for _ in 0..2 {
    id = ledger.open(kind, 60)
    ledger.remove_view(id)
    expect ledger.start_release() == id and ledger.accounts[kind].coming() == 60
    for _ in 0..2 {
      ledger.requeue(id)
      expect ledger.start_release() == id and ledger.accounts[kind].coming() == 0
    }

    ledger.finish_release(id)
    expect ledger.accounts[kind] == Account { limit: 100 }
  }
}

test "a resource that couldn't be closed waits behind the others" {
  var ledger = Ledger.new()
  kind = ledger.add_kind(100)
  first = ledger.open(kind, 1)
  second = ledger.open(kind, 1)
  expect ledger.close(first) and ledger.close(second) and ledger.start_release() == first
  ledger.requeue(first)
  expect ledger.start_release() == second and ledger.start_release() == first
}
