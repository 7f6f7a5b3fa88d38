// Decides when pressure calls for a collection, and which one. Three of README.md's rules can:
// young growth, old growth and turnover. Each has its own type here. A KindPacer combines them for
// one kind of resource, and an ObjectPacer for the objects' own memory.
import ./graph { Load, Scope }

pub type Step = Size where it >= 1

// Why a pacer asked for a collection: it was due, or a request didn't fit.
pub type Reason = due | shortfall

// What a collection freed of one load, and what survived it, before the survivors grew older. A
// surviving resource goes by its own age. A freed one counts as young if all the views that it lost
// were, since its age then didn't hide it from a young collection.
pub data Tally { freed: Load = graph.no_load, survived: Load = graph.no_load }

// What a pacer learns from one collection.
pub data Outcome {
  scope: Scope,
  // It was a full collection for some pacer's turnover, in place of a young one.
  replaced_young: Bool = false,
  tally: Tally,
  // The load now that the survivors have grown older.
  after: Load,
}

// The load that the collection is judged against.
inline fn Outcome.judged(self) -> Load { @tally.survived.plus(@tally.freed) }

// Whether a pacer with this reason asked for a young collection, or for a full one. It only backs
// off from what it asked for, since otherwise there may have been next to nothing to find.
fn Outcome.asked_for_young(self, reason: Reason?) -> Bool {
  reason is not none and (@scope is :young or @replaced_young)
}

fn Outcome.asked_for_full(self, reason: Reason?) -> Bool {
  reason is not none and not @asked_for_young(reason)
}

// A good collection recovers something, and at least a quarter of what had built up.
fn is_enough(freed: Int, built_up: i128) -> Bool { freed * 4 >= built_up }

// Young growth

// After a good full collection, a kind's young allowance is at most this many times what's left.
const max_allowance_factor = 2

// Calls for a young collection once the young load has grown by the allowance.
type YoungGrowth {
  step: Step,
  ceiling: Int,
  allowance: Int,
  // The lowest that the young load has been since the last collection.
  level: Int = 0,
  was_poor: Bool = false,
}
  // Backing off never turns collections off, and success never makes them constant.
  claim @step <= @allowance <= @ceiling

fn YoungGrowth.new(step: Step, ceiling: Int) -> YoungGrowth {
  YoungGrowth { step, ceiling: max(ceiling, step), allowance: step }
}

fn YoungGrowth.rescale(edit self, step: Step, ceiling: Int) {
  @step = step
  @ceiling = max(ceiling, step)
  @allowance = @allowance.clamp(step, @ceiling)
}

// Closing a resource by hand takes its pressure away, and so does shrinking it or moving it away.
fn YoungGrowth.lower(edit self, load: Load) { @level = min(@level, load.young) }

// The young load at which a young collection is due.
fn YoungGrowth.trigger(self) -> Int { @level + @allowance }

// A good collection halves the allowance, and a poor one doubles it. A full collection is judged
// too, since it shows what a young one would have found.
inline fn YoungGrowth.learn(edit self, outcome: Outcome, reason: Reason?) {
  freed = outcome.tally.freed.young
  if freed > 0 and is_enough(freed, outcome.judged().young) {
    @allowance = max(@allowance / 2, @step)
    @was_poor = false
  } else if outcome.asked_for_young(reason) {
    @allowance = min(@allowance * 2, @ceiling)
    @was_poor = true
  }

  @level = outcome.after.young
}

// Brings the allowance down to suit what a good full collection left. A young collection takes dead
// old things for alive, so their links can make every one poor, and the allowance far too high.
fn YoungGrowth.shrink_to_suit(edit self, left: Load) {
  @allowance = ((left.young + left.old) * max_allowance_factor).clamp(@step, @allowance)
}

// Old growth

// The level from which old growth is measured. It's what the last full collection left, less what
// has been closed by hand since. Room that old resources give up and take back isn't growth.
type OldLevel {
  amount: Int = 0,
  // What the old load has lost by shrinking or moving away since the last full collection, and
  // hasn't grown back. It's still part of the amount. Many large resources may give up room in
  // turn, which would overflow an Int.
  given_up: i128 = 0,
  // What it had given up before that. It only rejoins the amount as it's taken back, so that it
  // leaves no room for new resources to die old in.
  set_aside: Size = 0,
}

// Closing a resource by hand takes its pressure away.
fn OldLevel.lower(edit self, load: Load) {
  if load.old < @amount { @amount = Int(min(load.old + @given_up, @amount)) }
}

// What has grown old since the last full collection, even if it's since been given up.
fn OldLevel.built_up(self, load: Load) -> i128 { load.old + @given_up - @amount }

fn OldLevel.give_up(edit self, room: Size) { @given_up += room }

fn OldLevel.take_back(edit self, room: Size) {
  if room <= @given_up {
    @given_up -= room
    return
  }

  taken_back = min(room - Int(@given_up), @set_aside)
  @given_up = 0
  @set_aside -= taken_back
  @amount += taken_back
}

// Starts again from what a full collection left. What's been given up is set aside, but only as far
// as the old load has fallen, or it would add up over many resources.
fn OldLevel.restart(edit self, left: Load) {
  fallen = max(@amount + @set_aside - left.old, 0)
  @set_aside = Int(min(@set_aside + @given_up, fallen))
  @amount = left.old
  @given_up = 0
}

// Poor full collections stretch the allowance for old growth to at most this many times the usual.
// That's already in proportion to the old load, so they come less often as the load grows. The
// ceiling keeps what can die old unnoticed in proportion too, to twice the level or four steps.
const max_full_factor = 4

// Calls for a full collection once the old load is over its level by the allowance.
type OldGrowth { step: Step, level: OldLevel = OldLevel {}, factor: Int = 1 }
  claim 1 <= @factor <= max_full_factor

// This scales with the load, so that loading a large project takes few full collections.
fn OldGrowth.usual(self) -> Int { max(Int(@step), @level.amount / 2) }

fn OldGrowth.allowance(self) -> Int { @usual() * @factor }

fn OldGrowth.is_due(self, load: Load) -> Bool { load.old - @level.amount >= @allowance() }

// A good full collection halves the factor, and a poor one doubles it. Returns whether it was good.
inline fn OldGrowth.learn(edit self, full: Outcome, was_asked_for: Bool) -> ignorable Bool {
  freed = full.tally.freed
  is_good = freed.has_old and is_enough(freed.old, @level.built_up(full.judged()))
  if is_good {
    @factor = max(@factor / 2, 1)
  } else if was_asked_for {
    @factor = min(@factor * 2, max_full_factor)
  }

  @level.restart(full.after)
  is_good
}

// Turnover

// Old things can die while nothing grows old. So a full collection is also due once young ones have
// recovered this many times the growth that would bring one on.
const turnover_factor = 16

// What young collections have recovered since the last full one, while something was old. With no
// ceiling on a kind's wait, large amounts would overflow an Int.
type Turnover { recovered: i128 = 0 }

fn Turnover.count(edit self, young: Outcome) {
  @recovered = if young.judged().has_old { @recovered + young.tally.freed.young } else { 0 }
}

// A kind's full collection for turnover waits to replace a young one. The caller's can't be
// replaced, and may be the only ones, so it stops waiting after this many. If it stopped after one,
// a caller's occasional collection would keep it from backing off.
const max_missed_youngs = 2

// A kind's wait for turnover. Each full collection ends one wait and begins another.
type TurnoverWait {
  turnover: Turnover = Turnover {},
  // The sum of the waits that have ended in a poor full collection since the last good one. Adding
  // this doubles a steady wait. A factor would also multiply whatever grew old later.
  quiet_spell: i128 = 0,
  // There's nothing to wait for this time.
  is_waived: Bool = false,
  // The next young collection should be a full one. An extra collection would come straight after a
  // young one, and make whatever was in use old. The next would find that dead and count as good,
  // so the wait would never lengthen.
  is_up: Bool = false,
  // How many of the caller's young collections have run since it was up.
  missed_youngs: Size = 0,
}

fn TurnoverWait.length(self, usual_growth: Int) -> i128 {
  if @is_waived { 0 } else { @quiet_spell + usual_growth * turnover_factor }
}

// Notes whether the wait is up. Returns true if it is, and can't wait for a young collection.
inline fn TurnoverWait.check(edit self, load: Load, usual_growth: Int) -> Bool {
  @is_up = load.has_old and @turnover.recovered >= @length(usual_growth)
  @is_up and @missed_youngs >= max_missed_youngs
}

inline fn TurnoverWait.count(edit self, young: Outcome) {
  @turnover.count(young)
  @missed_youngs = if @is_up { @missed_youngs + 1 } else { 0 }
}

// The quiet spell once this wait has ended in a poor collection. A new step or level may have put
// its length beyond what was really waited.
fn TurnoverWait.longer_spell(self, usual_growth: Int) -> i128 {
  @quiet_spell + min(@turnover.recovered, @length(usual_growth))
}

// The two pacers

// Paces one kind of resource.
pub type KindPacer { young: YoungGrowth, growth: OldGrowth, wait: TurnoverWait = TurnoverWait {} }

// The young allowance starts at step, and backs off as far as ceiling.
pub fn KindPacer.new(step: Step, ceiling: Int) -> KindPacer {
  KindPacer { young: YoungGrowth.new(step, ceiling), growth: OldGrowth { step } }
}

// Takes a new step and ceiling. The young allowance moves only as far as it must, and all else
// that's been learned stays.
pub fn KindPacer.rescale(edit self, step: Step, ceiling: Int) {
  spec was = old self

  claim identical(self, KindPacer {
    young: YoungGrowth {
      ..was.young,
      step,
      ceiling: max(ceiling, step),
      allowance: @young.allowance,
    },
    growth: OldGrowth { ..was.growth, step },
    wait: was.wait,
  })

  claim every allowed in step..=@young.ceiling {
    (@young.allowance - was.young.allowance).abs() <= (allowed - was.young.allowance).abs()
  }

  @young.rescale(step, ceiling)
  @growth.step = step
}

// How far the young load may grow before a young collection.
pub fn KindPacer.young_allowance(self) -> Int { @young.allowance }

pub fn KindPacer.wants_to_replace_young(self) -> Bool { @wait.is_up }

// Whether to try a young collection before a full one, for a request that's short by this much.
pub fn KindPacer.expects_young_to_free(self, load: Load, shortfall: Int) -> Bool {
  load.young >= shortfall and not @young.was_poor
}

// Notes that an old resource no longer counts at this amount.
pub fn KindPacer.give_up(edit self, amount: Size) { @growth.level.give_up(amount) }

// Notes that an old resource now counts at this amount. If that's more than it gave up, then due
// has just been called, so the level is up to date.
pub fn KindPacer.take_back(edit self, amount: Size) { @growth.level.take_back(amount) }

// Returns the collection that this load calls for now, if any.
pub fn KindPacer.due(edit self, load: Load) -> Scope? {
  @young.lower(load)
  @growth.level.lower(load)
  if @wait.check(load, @growth.usual()) or @growth.is_due(load) { return :full }
  if load.young >= @young.trigger() { :young } else { none }
}

// Backs off after a poor collection, and comes back after a good one.
pub inline fn KindPacer.learn(edit self, outcome: Outcome, reason: Reason?) {
  was_young_poor = @young.was_poor
  @young.learn(outcome, reason)
  @growth.level.lower(outcome.judged())
  match outcome.scope {
    :young => @wait.count(outcome)
    :full => @learn_from_full(outcome, reason, was_young_poor and not @young.was_poor)
  }
}

inline fn KindPacer.learn_from_full(
  edit self,
  full: Outcome,
  reason: Reason?,
  found_what_young_missed: Bool,
) {
  was_for_turnover = @wait.is_up and (full.replaced_young or reason == :due)
  quiet_spell = if was_for_turnover {
    @wait.longer_spell(@growth.usual())
  } else {
    @wait.quiet_spell
  }

  is_good = @growth.learn(full, was_asked_for: was_for_turnover or full.asked_for_full(reason))
  if is_good {
    @young.shrink_to_suit(full.after)

    // If dead old things were keeping young ones alive, what's old now is likely to do the same.
    @wait = TurnoverWait { is_waived: found_what_young_missed and full.after.has_old }
  } else {
    @wait = TurnoverWait { quiet_spell }
  }
}

// Paces the objects' own memory. That only falls in a collection, so its levels are never lowered.
// Its wait for turnover backs off with old growth, and ends in a full collection of its own.
pub type ObjectPacer { young: YoungGrowth, growth: OldGrowth, turnover: Turnover = Turnover {} }

// The young allowance starts at step, and backs off as far as ceiling.
pub fn ObjectPacer.new(step: Step, ceiling: Int) -> ObjectPacer {
  ObjectPacer { young: YoungGrowth.new(step, ceiling), growth: OldGrowth { step } }
}

// The young load at which a young collection is due.
pub fn ObjectPacer.young_trigger(self) -> Int { @young.trigger() }

// Returns the collection that this load calls for now, if any.
pub fn ObjectPacer.due(self, load: Load) -> Scope? {
  if load.has_old and @turnover.recovered >= @growth.allowance() * turnover_factor { return :full }
  if @growth.is_due(load) { return :full }
  if load.young >= @young.trigger() { :young } else { none }
}

// Backs off after a poor collection, and comes back after a good one.
pub inline fn ObjectPacer.learn(edit self, outcome: Outcome, reason: Reason?) {
  @young.learn(outcome, reason)
  match outcome.scope {
    :young => @turnover.count(outcome)
    :full => {
      @growth.learn(outcome, was_asked_for: outcome.asked_for_full(reason))
      @turnover = Turnover {}
    }
  }
}
