// A scene is one thing for the calf to do, played out a tick at a time. It only shows what happens.
// What the calf learns from it is up to the rules.
import ../rules/body { ticks_a_second }
import ../rules/calf { Calf }
import ../rules/gait { Gait }
import ../rules/ground { Ground }
import ../rules/sling { Support }
import ../rules/walk { Conditions, outcome_of }
import ./actor { Actor }

// How long a scene lingers after its walk has ended, or after the sling last moved.
const linger_ticks = 3 * ticks_a_second / 2
const nap_ticks = 4 * ticks_a_second

// A replay holds the position of its entry in the diary.
pub type Act = waiting | practice | alone | replay(Size) | nap

// A fair walk is one that had the same support from start to finish.
pub type Cue = fair_walk_ended | over

pub type Scene {
  pub readonly act: Act,
  // The conditions are those that it began with, and the support is where the sling is now.
  pub readonly conditions: Conditions,
  pub readonly support: Support,
  pub readonly actor: Actor,
  // In practice, the old gait walks beside the new one.
  pub readonly rival: Actor? = none,
  pub readonly ticks: Int = 0,
  // When the sling last moved during the walk.
  disturbed_at: Int? = none,
}
  claim if @actor.is_walking() and @disturbed_at is none { @support == @conditions.support }
  claim if @actor.walk is not none and @disturbed_at is none { @actor.follows(@conditions) }
  claim if @act == :alone { @conditions.support == 0 }
  claim if @act == :nap { @actor.walk is none }

pub fn Scene.waiting(gait: Gait, conditions: Conditions) -> Scene {
  actor = Actor.waiting(gait, conditions.ground)
  Scene { act: :waiting, conditions, support: conditions.support, actor }
}

pub fn Scene.walking(act: Act, gait: Gait, conditions: Conditions) -> Scene {
  proved require act != :nap and (act != :alone or conditions.support == 0)

  actor = Actor.walking(gait, conditions.ground)
  Scene { act, conditions, support: conditions.support, actor }
}

pub fn Scene.practice(calf: Calf, conditions: Conditions) -> Scene {
  // It starts the two walks that the calf will compare, under the same conditions.
  claim result.act == :practice and result.conditions == conditions
  claim result.actor.gait == calf.next_gait() and result.actor.follows(conditions)
  claim result.rival is some(usual) and usual.gait == calf.gait and usual.follows(conditions)

  rival = Actor.walking(calf.gait, conditions.ground)
  Scene { ..Scene.walking(:practice, calf.next_gait(), conditions), rival }
}

pub fn Scene.nap(gait: Gait, ground: Ground) -> Scene {
  conditions = Conditions { support: 0, ground }
  Scene { act: :nap, conditions, support: 0, actor: Actor.asleep(gait, ground) }
}

pub fn Scene.is_disturbed(self) -> Bool { @disturbed_at is not none }

pub fn Scene.seconds(self) -> F64 { F64(@ticks) / F64(ticks_a_second) }

// The calf feels the change at once, but a walk that's under way no longer counts.
pub fn Scene.move_sling(edit self, support: Support) {
  claim if old @is_disturbed() { @is_disturbed() }
  claim @conditions == old @conditions

  if support == @support or @act == :nap { return }
  if @actor.is_walking() or @is_disturbed() { @disturbed_at = @ticks }
  @support = support
}

// A sleeping calf doesn't wake when its ground is changed.
pub fn Scene.move_bed(edit self, ground: Ground) {
  if @act == :nap { @conditions.ground = ground }
}

pub fn Scene.advance(edit self) -> Cue? {
  claim @is_disturbed() == old @is_disturbed() and @conditions == old @conditions
  claim if result == Cue.fair_walk_ended { not @is_disturbed() and @support == @conditions.support }
  claim @act == old @act and @actor.gait == old @actor.gait

  // A walk is reported just as it ends, unless the sling moved. It's the very one that's scored.
  claim (result == Cue.fair_walk_ended)
    == (old @actor.is_walking() and not @actor.is_walking() and not @is_disturbed())
  claim if result == Cue.fair_walk_ended {
    @actor.walk is some(walk) and walk.outcome() == outcome_of(@actor.gait, @conditions)
  }

  was_walking = @actor.is_walking()
  @ticks += 1
  @actor.advance(@support)
  if edit @rival is some(rival) { rival.advance(@support) }

  if @disturbed_at is some(then) {
    return if @ticks - then >= linger_ticks { :over } else { none }
  }

  if was_walking and not @actor.is_walking() { return :fair_walk_ended }
  is_over = match @act {
    :waiting => false
    :nap => @ticks >= nap_ticks
    :practice => @actor.still_ticks >= linger_ticks
    :alone | :replay(_) => @actor.still_ticks >= 2 * linger_ticks
  }

  if is_over { :over } else { none }
}
