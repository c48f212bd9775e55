// An actor is a calf as it's seen on the screen: waiting, walking, or coming to a stop afterward.
import ../rules/body { Body, Effort, ticks_a_second }
import ../rules/gait { Gait }
import ../rules/ground { Ground }
import ../rules/sling { Load, Support }
import ../rules/walk { Conditions, Ending, Walk }

pub type Actor {
  pub readonly gait: Gait,
  pub readonly ground: Ground,
  pub readonly body: Body,
  pub readonly walk: Walk? = none,
  pub readonly is_asleep: Bool = false,
  // What the sling is bearing at this moment.
  pub readonly load: Load = 0,
  // How long it has been waiting, or how long ago its walk ended.
  pub readonly still_ticks: Int = 0,
}
  // For as long as it's walking, the body that's drawn is that of its walk.
  claim if @walk is some(walk) and walk.ending() is none { identical(@body, walk.body) }

pub fn Actor.waiting(gait: Gait, ground: Ground) -> Actor { Actor { gait, ground, body: Body() } }

pub fn Actor.walking(gait: Gait, ground: Ground) -> Actor {
  Actor { gait, ground, body: Body(), walk: Walk(gait, ground) }
}

pub fn Actor.asleep(gait: Gait, ground: Ground) -> Actor {
  Actor { gait, ground, body: Body(), is_asleep: true }
}

pub fn Actor.is_walking(self) -> Bool { @walk is some(walk) and walk.ending() is none }

// Whether it has a walk of its own gait, which has had these conditions all along.
pub spec fn Actor.follows(self, conditions: Conditions) -> Bool {
  @ground == conditions.ground and @walk is some(walk) and walk.follows(@gait, conditions)
}

pub fn Actor.ending(self) -> Ending? {
  if @walk is some(walk) { walk.ending() } else { none }
}

pub fn Actor.still_seconds(self) -> F64 { F64(@still_ticks) / F64(ticks_a_second) }

// The share of the calf that's on the sling. For a walk that had help, it's the average so far.
pub fn Actor.sling_percent(self) -> Int {
  // The picture calls the sling slack at 0. That's just when it's bearing nothing now, and has
  // borne nothing in this walk.
  spec has_helped = @walk is some(walk) and any load in walk.loads { load > 0 }
  claim (result == 0) == (@load == 0 and not has_helped)

  average = if @walk is some(walk) { walk.outcome().sling_percent } else { 0 }
  if average == 0 { @load.ceil_div(10) } else { average }
}

pub fn Actor.advance(edit self, support: Support) {
  claim @gait == old @gait and @ground == old @ground
  claim if not old @is_walking() { identical(@walk, old @walk) }
  spec held = Conditions { support, ground: old @ground }
  claim if old @follows(held) { @follows(held) }

  if edit @walk is some(walk) and walk.ending() is none {
    walk.advance(support)
    @body = walk.body
    @load = walk.loads.last() else 0
    return
  }

  @settle(if @is_asleep or @ending() == Ending.fell { :limp } else { :standing }, support)
}

// This is only for show, so it can cheat a little to bring the calf to a neat stop.
fn Actor.settle(edit self, effort: Effort, support: Support) {
  proved require not @is_walking()

  @load = sling.load(support, @body.position.y, @body.velocity.y)
  @body.advance(@gait, effort, @ground, @load)
  if effort == :standing {
    @body.velocity.x *= 0.85
    @body.pitch *= 0.95
    @body.roll *= 0.95
  }

  @still_ticks += 1
}
