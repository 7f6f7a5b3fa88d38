// Either pacer, so that the rules that they share are tested on both.
type Pacer = kind(KindPacer) | objects(ObjectPacer)

fn Pacer.new(step: Step, ceiling: Int, is_kind: Bool) -> Pacer {
  if is_kind {
    :kind(KindPacer.new(step, ceiling))
  } else {
    :objects(ObjectPacer.new(step, ceiling))
  }
}

fn each_pacer(step: Step, ceiling: Int) -> Pacer { Pacer.new(step, ceiling, each(true, false)) }

fn Pacer.due(edit self, load: Load) -> Scope? {
  match edit self {
    :kind(pacer) => pacer.due(load)
    :objects(pacer) => pacer.due(load)
  }
}

fn Pacer.learn(edit self, outcome: Outcome, reason: Reason?) {
  match edit self {
    :kind(pacer) => pacer.learn(outcome, reason)
    :objects(pacer) => pacer.learn(outcome, reason)
  }
}

fn Pacer.young(self) -> YoungGrowth {
  match self {
    :kind(pacer) => pacer.young
    :objects(pacer) => pacer.young
  }
}

fn Pacer.full_allowance(self) -> Int {
  match self {
    :kind(pacer) => pacer.growth.allowance()
    :objects(pacer) => pacer.growth.allowance()
  }
}

fn Pacer.wants_to_replace_young(self) -> Bool {
  self is :kind(pacer) and pacer.wants_to_replace_young()
}

fn Pacer.as_kind(self) -> edit KindPacer {
  :kind(pacer) = edit self else panic("it paces the objects")
  pacer
}

fn load(young: Int, old: Int) -> Load { Load { young, old, has_old: old > 0 } }

// A collection in which nothing grows old.
fn plain_outcome(scope: Scope, freed: Load, survived: Load) -> Outcome {
  Outcome { scope, tally: Tally { freed, survived }, after: survived }
}

// A young collection that frees this much of 100.
fn young_outcome(freed: Int, old: Int = 0) -> Outcome {
  plain_outcome(:young, freed: load(freed, 0), survived: load(100 - freed, old))
}

fn full_outcome(old: Int, freed: Int) -> Outcome {
  plain_outcome(:full, freed: load(0, freed), survived: load(0, old - freed))
}

// Runs young collections until a full one is due, and returns how many it took.
fn turn_over(edit pacer: Pacer) -> Int {
  var count = 0
  while pacer.due(load(0, 50)) is none and not pacer.wants_to_replace_young() {
    pacer.learn(young_outcome(100, 50), :due)
    count += 1
  }

  count
}

test "the collection that's due depends on where the load has grown" {
  var pacer = each_pacer(100, 800)
  expect pacer.due(load(99, 99)) is none
  expect pacer.due(load(100, 99)) == :young
  expect pacer.due(load(0, 100)) == :full and pacer.due(load(100, 100)) == :full
}

test "a poor collection that something else asked for isn't held against this pacer" {
  var pacer = each_pacer(100, 800)
  pacer.learn(young_outcome(0), none)
  pacer.learn(full_outcome(10, 0), none)
  expect pacer.young().allowance == 100 and pacer.full_allowance() == 100
  expect not pacer.young().was_poor
}

test "a pacer whose young collection was replaced backs off only its young ones" {
  var pacer = each_pacer(100, 800)
  pacer.learn(Outcome { ..young_outcome(0, 50), scope: :full, replaced_young: true }, :due)
  expect pacer.young().allowance == 200 and pacer.young().was_poor
  expect pacer.full_allowance() == 100 and turn_over(edit pacer) == 16
}

// Young growth

test "what survived a collection doesn't bring on another, unless it's closed and replaced" {
  var pacer = each_pacer(100, 800)
  pacer.learn(young_outcome(50), :due)
  expect pacer.due(load(149, 0)) is none and pacer.due(load(150, 0)) == :young

  // Only a resource can be closed.
  if pacer is :kind(_) {
    expect pacer.due(load(0, 0)) is none and pacer.due(load(100, 0)) == :young
  }
}

test "poor young collections double the allowance up to its ceiling, and good ones halve it" {
  var pacer = each_pacer(100, 500), allowances = List<Int>()
  for freed in [0, 24, 0, 0, 25, 100, 100] {
    pacer.learn(young_outcome(freed), :due)
    allowances.push(pacer.young().allowance)
  }

  expect allowances == [200, 400, 500, 500, 250, 125, 100]
}

test "at the limit, a young collection has to be able to help, and to have helped last time" {
  var pacer = KindPacer.new(100, 800)
  expect pacer.expects_young_to_free(load(30, 0), 30)
  expect not pacer.expects_young_to_free(load(29, 500), 30)
  pacer.learn(young_outcome(0), :due)
  expect not pacer.expects_young_to_free(load(30, 0), 30)
  pacer.learn(Outcome { ..young_outcome(100), scope: :full }, :due)
  expect pacer.expects_young_to_free(load(30, 0), 30)
}

test "a good full collection brings only a kind's allowance down, to twice what's left or a step" {
  (is_kind, left, allowance) =
    each((true, 150, 300), (true, 10, 100), (true, 500, 800), (false, 150, 800))

  var pacer = Pacer.new(100, 800, is_kind)
  for _ in 0..3 { pacer.learn(young_outcome(0), :due) }
  pacer.learn(full_outcome(1000, 1000 - left), none)
  expect pacer.young().allowance == allowance
}

// Old growth

test "full collections back off too, and come back" {
  var pacer = each_pacer(100, 800), allowances = List<Int>()
  for (old, freed) in [(100, 0), (300, 0), (1000, 0), (3000, 2000), (2000, 1000)] {
    pacer.learn(full_outcome(old, freed), :due)
    allowances.push(pacer.full_allowance())
  }

  expect allowances == [200, 600, 2000, 1000, 500]
}

test "a full collection is judged by what has grown old since the last one" {
  var pacer = each_pacer(100, 800)
  pacer.learn(full_outcome(1000, 0), :due)
  expect pacer.full_allowance() == 1000

  // It recovers a quarter of the 400 that's new, which is far less than a quarter of it all.
  pacer.learn(full_outcome(1400, 100), :due)
  expect pacer.full_allowance() == 650
}

test "old resources that are closed by hand no longer put off a full collection" {
  var pacer = KindPacer.new(100, 800)
  pacer.learn(full_outcome(1000, 0), none)

  // The pacer sees that they've gone either when it's asked, or at someone else's collection.
  if each(true, false) {
    expect pacer.due(load(0, 0)) is none
  } else {
    pacer.learn(young_outcome(0), none)
  }

  expect pacer.due(load(0, 100)) == :full
}

// Turnover

test "enough young turnover brings on a full collection, if anything is old" {
  var pacer = ObjectPacer.new(100, 800)
  old = each(0, 50)
  for _ in 0..16 {
    expect pacer.due(load(0, old)) is none
    pacer.learn(young_outcome(100, old), :due)
  }

  expect (pacer.due(load(0, old)) == :full) == (old > 0)
}

test "only the objects' wait for turnover has a ceiling, and the wait for growth always has" {
  (is_kind, expected) = each((true, [16, 32, 64, 128, 256, 16]), (false, [16, 32, 64, 64, 64, 32]))

  var pacer = Pacer.new(100, 800, is_kind), waits = List<Int>(), allowances = List<Int>()
  for freed in [0, 0, 0, 0, 10, 0] {
    waits.push(turn_over(edit pacer))
    pacer.learn(Outcome { ..full_outcome(50, freed), replaced_young: is_kind }, :due)
    allowances.push(pacer.full_allowance())
  }

  expect waits == expected and allowances == [200, 400, 400, 400, 200, 400]
}

test "a pacer that's rescaled keeps its quiet spell, and adds the usual wait of its new step" {
  var pacer = Pacer.new(100, 800, is_kind: true)
  expect turn_over(edit pacer) == 16
  pacer.learn(Outcome { ..full_outcome(50, 0), replaced_young: true }, :due)
  pacer.learn(young_outcome(0, 50), :due)
  pacer.as_kind().rescale(300, 4800)
  expect pacer.full_allowance() == 600
  expect not pacer.as_kind().expects_young_to_free(load(100, 50), 100)
  expect turn_over(edit pacer) == 16 + 48
}

test "a poor full collection for growth or for a shortfall doesn't lengthen a kind's wait" {
  var pacer = Pacer.new(100, 800, is_kind: true)
  pacer.learn(full_outcome(100, 0), :due)
  expect turn_over(edit pacer) == 16
  pacer.learn(full_outcome(50, 0), :shortfall)
  expect turn_over(edit pacer) == 16
}

test "a full collection for growth counts for turnover too, if that was waiting" {
  var pacer = Pacer.new(100, 800, is_kind: true)
  expect turn_over(edit pacer) == 16 and pacer.due(load(0, 100)) == :full
  pacer.learn(full_outcome(100, 0), :due)
  expect turn_over(edit pacer) == 32
}

test "turnover no longer replaces a young collection once nothing is old" {
  var pacer = Pacer.new(100, 800, is_kind: true)
  expect turn_over(edit pacer) == 16 and pacer.wants_to_replace_young()
  expect pacer.due(load(0, 0)) is none and not pacer.wants_to_replace_young()
}

test "turnover is forgotten after a full collection, and doesn't count once nothing is old" {
  var pacer = ObjectPacer.new(100, 800)
  for _ in 0..16 { pacer.learn(young_outcome(100, 50), :due) }
  expect pacer.due(load(0, 50)) == :full and pacer.due(load(0, 0)) is none
  pacer.learn(full_outcome(50, 0), none)
  expect pacer.due(load(0, 50)) is none
}

test "a full collection that finds what a kind's young one missed has the next replaced, once" {
  is_kind = each(true, false)
  missed = each(true, false)
  found = each(true, false)
  old_left = each(0, 50)
  var pacer = Pacer.new(100, 800, is_kind)
  pacer.learn(young_outcome(if missed { 0 } else { 100 }, 200), :due)
  freed = load(if found { 100 } else { 0 }, 200 - old_left)
  pacer.learn(plain_outcome(:full, freed, survived: load(100 - freed.young, old_left)), :due)

  expect pacer.due(load(0, 50)) is none
  expect pacer.wants_to_replace_young() == (is_kind and missed and found and old_left > 0)
  pacer.learn(Outcome { ..young_outcome(100, 50), scope: :full, replaced_young: true }, :due)
  expect pacer.due(load(0, 50)) is none and not pacer.wants_to_replace_young()
}

test "a step that's raised once the wait is up doesn't lengthen the quiet spell" {
  var pacer = Pacer.new(100, 800, is_kind: true)
  expect turn_over(edit pacer) == 16
  pacer.as_kind().rescale(10_000, 10_000)
  pacer.learn(Outcome { ..full_outcome(50, 0), replaced_young: true }, none)
  pacer.as_kind().rescale(100, 800)
  expect turn_over(edit pacer) == 16 + 16
}
