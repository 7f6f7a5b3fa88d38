// Decides when one kind of pressure calls for a collection, and which one. Each kind of resource
// has a pacer, and so does the memory of the objects themselves.
import ./graph { Load, Scope }

pub type Step = Size where it >= 1

const max_full_factor = 4

// Old things can die while nothing grows old. So a full collection is also due once young ones have
// recovered this many times the growth that would bring one on.
const turnover_factor = 16

// A kind's full collection for turnover waits to replace a young one. The caller's can't be
// replaced, and may be the only ones, so it stops waiting after this many. If it stopped after one,
// a caller's occasional collection would keep it from backing off.
const max_missed_youngs = 2

// After a good full collection, a kind's young allowance is at most this many times what's left.
const max_allowance_factor = 2

// Why a pacer asked for a collection: it was due, or a request didn't fit.
pub type Reason = due | shortfall

// What one collection did to a pacer's load. A freed resource counts as young, in freed and in
// before, if all the views that it lost were young.
pub data Outcome {
  scope: Scope,
  // It was a full collection for some pacer's turnover, in place of a young one.
  replaced_young: Bool = false,
  before: Load,
  freed: Load,
  after: Load,
}

pub type Pacer {
  step: Step,
  ceiling: Int,
  // How far the young load may grow before a young collection.
  pub readonly young_allowance: Int,
  was_young_poor: Bool = false,
  full_factor: Int = 1,
  // The lowest that each load has been since a collection last looked at it. For this, the old load
  // includes what's been given up.
  floor: Load = graph.no_load,
  // What the old load has lost by shrinking or moving away since the last full collection, and
  // hasn't grown back. Many large resources may do that in turn, which would overflow an Int.
  given_up: i128 = 0,
  // What it had given up before that. Taking this back raises the floor, so it isn't growth. It's
  // kept out of the floor until then, so that it leaves no room for new resources to die old in.
  set_aside: Size = 0,
  // What young collections have recovered since the last full one, while something was old. With
  // no ceiling on the wait, large amounts would overflow an Int.
  turnover: i128 = 0,
  // A kind's wait for turnover backs off by its quiet spell, and not by full_factor, and ends in
  // place of a young collection.
  is_for_resources: Bool,
  // The sum of the waits that have ended in a poor full collection since the last good one. Adding
  // this doubles a steady wait. A factor would also multiply whatever grew old later.
  quiet_spell: i128 = 0,
  // The wait is up, so the next young collection should be a full one. An extra collection would
  // come straight after a young one, and make whatever was in use old. The next would find that
  // dead and count as good, so the wait would never lengthen.
  pub readonly wants_to_replace_young: Bool = false,
  // How many of the caller's young collections have run since then.
  missed_youngs: Size = 0,
  // The last full collection found young things that dead old ones had kept alive. What it left old
  // is likely to do the same, so there's no wait before the next.
  was_young_misled: Bool = false,
}
  // Backing off never turns collections off, and success never makes them constant.
  claim @step <= @young_allowance <= @ceiling and 1 <= @full_factor <= max_full_factor

// The young allowance starts at step, and backs off as far as ceiling. A kind of resource's wait
// for turnover has no ceiling.
pub fn Pacer.new(step: Step, ceiling: Int, is_for_resources: Bool = false) -> Pacer {
  Pacer { step, ceiling: max(ceiling, step), young_allowance: step, is_for_resources }
}

// Takes a new step and ceiling. The young allowance moves only as far as it must, and all else
// that's been learned stays.
pub fn Pacer.rescale(edit self, step: Step, ceiling: Int) {
  spec was = old self

  claim identical(self, Pacer {
    ..was,
    step,
    ceiling: max(ceiling, step),
    young_allowance: @young_allowance,
  })

  claim every allowed in step..=@ceiling {
    (@young_allowance - was.young_allowance).abs() <= (allowed - was.young_allowance).abs()
  }

  @step = step
  @ceiling = max(ceiling, step)
  @young_allowance = @young_allowance.clamp(step, @ceiling)
}

// How far the old load may grow before a full collection.
pub fn Pacer.full_allowance(self) -> Int { @usual_growth() * @full_factor }

// This scales with the load, so that loading a large project takes few full collections.
fn Pacer.usual_growth(self) -> Int { max(Int(@step), @floor.old / 2) }

// How much young collections have to recover to call for a full one.
fn Pacer.turnover_wait(self) -> i128 {
  if not @is_for_resources { return @full_allowance() * turnover_factor }
  if @was_young_misled { 0 } else { @quiet_spell + @usual_growth() * turnover_factor }
}

// The young load at which a young collection is due.
pub fn Pacer.young_trigger(self) -> Int { @floor.young + @young_allowance }

// Returns the collection that this load calls for now, if any.
pub fn Pacer.due(edit self, load: Load) -> Scope? {
  @lower_floor(load)
  @wants_to_replace_young = false
  if load.has_old and @turnover >= @turnover_wait() {
    if not @is_for_resources { return :full }
    @wants_to_replace_young = true
    if @missed_youngs >= max_missed_youngs { return :full }
  }

  if load.old - @floor.old >= @full_allowance() { return :full }
  if load.young >= @young_trigger() { :young } else { none }
}

// Closing a resource by hand takes its pressure away.
fn Pacer.lower_floor(edit self, load: Load) {
  @floor.young = min(@floor.young, load.young)
  if load.old < @floor.old { @floor.old = Int(min(load.old + @given_up, @floor.old)) }
}

// What has grown old since the last full collection, even if it's since been given up.
fn Pacer.built_up_old(self, load: Load) -> i128 { load.old + @given_up - @floor.old }

// Notes that an old resource no longer counts at this amount. It may well take the room back, so
// that doesn't lower the floor.
pub fn Pacer.give_up(edit self, amount: Size) { @given_up += amount }

// Notes that an old resource now counts at this amount, which isn't growth as far as it was given
// up. If it's more than before, then due has just been called, so the floor is up to date.
pub fn Pacer.take_back(edit self, amount: Size) {
  if amount <= @given_up {
    @given_up -= amount
    return
  }

  taken_back = min(amount - Int(@given_up), @set_aside)
  @given_up = 0
  @set_aside -= taken_back
  @floor.old += taken_back
}

// Starts measuring old growth from what a full collection left. What's been given up is set aside,
// but only as far as the old load has fallen, or it would add up over many resources.
fn Pacer.reset_old_floor(edit self, left: Int) {
  fallen = max(@floor.old + @set_aside - left, 0)
  @set_aside = Int(min(@set_aside + @given_up, fallen))
  @floor.old = left
  @given_up = 0
}

// Whether to try a young collection before a full one, for a request that's short by this much.
pub fn Pacer.expects_young_to_free(self, load: Load, shortfall: Int) -> Bool {
  load.young >= shortfall and not @was_young_poor
}

// Backs off after a poor collection, and comes back after a good one. A poor one only counts if
// this pacer had a reason to ask for it, since otherwise there may have been next to nothing to
// find. If its young collection was replaced, it's judged only on the young one.
pub inline fn Pacer.learn(edit self, outcome: Outcome, reason: Reason?) {
  Outcome { scope, replaced_young, before, freed, after } = outcome
  asked_for_young = reason is not none and (scope is :young or replaced_young)
  asked_for_full = reason is not none and not asked_for_young
  @lower_floor(before)

  // A full collection also shows what a young one would have found.
  is_young_good = freed.young > 0 and is_enough(freed.young, before.young)
  has_young_improved = is_young_good and @was_young_poor
  if is_young_good {
    @young_allowance = max(@young_allowance / 2, @step)
    @was_young_poor = false
  } else if asked_for_young {
    @young_allowance = min(@young_allowance * 2, @ceiling)
    @was_young_poor = true
  }

  @floor.young = after.young
  if scope is :young {
    @turnover = if before.has_old { @turnover + freed.young } else { 0 }
    @missed_youngs = if @wants_to_replace_young { @missed_youngs + 1 } else { 0 }
    return
  }

  was_for_turnover = @wants_to_replace_young and (replaced_young or reason == :due)

  // A new step or floor may have put the wait beyond what was really waited.
  waited = min(@turnover, @turnover_wait())
  @was_young_misled = false
  if freed.has_old and is_enough(freed.old, @built_up_old(before)) {
    @full_factor = max(@full_factor / 2, 1)
    @quiet_spell = 0

    // A young collection takes dead old things for alive, so their links can make every one poor.
    if @is_for_resources {
      left = after.young + after.old
      @young_allowance = (left * max_allowance_factor).clamp(@step, @young_allowance)
      @was_young_misled = has_young_improved and after.has_old
    }
  } else if asked_for_full or was_for_turnover {
    if was_for_turnover { @quiet_spell += waited }
    @full_factor = min(@full_factor * 2, max_full_factor)
  }

  @reset_old_floor(after.old)
  @turnover = 0
  @wants_to_replace_young = false
  @missed_youngs = 0
}

// A good collection recovers something, and at least a quarter of what had built up.
fn is_enough(freed: Int, built_up: i128) -> Bool { freed * 4 >= built_up }
