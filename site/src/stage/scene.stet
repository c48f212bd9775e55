// A scene is one thing for the calf to do, played out a tick at a time. It only shows what happens.
// What the calf learns from it is up to the rules.
import ../rules/body { ticks_a_second }
import ../rules/calf { Calf }
import ../rules/gait { Gait }
import ../rules/ground { Ground }
import ../rules/hour { Choice }
import ../rules/member { Member }
import ../rules/sling { Support }
import ../rules/walk { Conditions, outcome_of }
import ./actor { Actor }

// How long a scene lingers after its walk has ended, or after the sling last moved.
const linger_ticks = 3 * ticks_a_second / 2
const nap_ticks = 4 * ticks_a_second

// A replay holds the position of its entry in the diary.
pub type Act = waiting | practice | bring_back(Choice) | alone | replay(Size) | nap

// A fair walk is one that had the same support from start to finish. A race ends a tick after
// the later of its two walks, fair or not.
pub type Cue = fair_walk_ended | race_ended | over

pub data RacingMember { label: Text, actor: Actor }

pub type Scene {
  pub readonly act: Act,
  // The conditions are those that it began with, and the support is where the sling is now.
  pub readonly conditions: Conditions,
  pub readonly support: Support,
  pub readonly actor: Actor,
  // In a try, this walks in the calf's usual gait, beside the one that's being tried.
  pub readonly pale_calf: Actor? = none,
  // A race is a walk alone that has a member of the herd beside it.
  pub readonly member: RacingMember? = none,
  pub readonly ticks: Int = 0,
  // When the sling last moved during the walk.
  disturbed_at: Int? = none,
}
  claim if @actor.is_walking() and @disturbed_at is none { @support == @conditions.support }
  claim if @actor.walk is not none and @disturbed_at is none { @actor.follows(@conditions) }
  claim if @act == :alone { @conditions.support == 0 }
  claim if @act == :nap { @actor.walk is none }
  claim if @act is :bring_back(choice) {
    @actor.gait == choice.trail.gait and @conditions == choice.trail.conditions
  }
  // However the sling is moved, it never touches a member.
  claim if @member is some(member) {
    @act == :alone and member.actor.follows(Conditions { support: 0, ground: @conditions.ground })
  }

pub fn Scene.waiting(gait: Gait, conditions: Conditions) -> Scene {
  actor = Actor.waiting(gait, conditions.ground)
  Scene { act: :waiting, conditions, support: conditions.support, actor }
}

pub fn Scene.walking(act: Act, gait: Gait, conditions: Conditions) -> Scene {
  proved require act != :nap and (act != :alone or conditions.support == 0)
  proved require if act is :bring_back(choice) {
    gait == choice.trail.gait and conditions == choice.trail.conditions
  }

  actor = Actor.walking(gait, conditions.ground)
  Scene { act, conditions, support: conditions.support, actor }
}

pub fn Scene.practice(calf: Calf, conditions: Conditions) -> Scene {
  // It starts the two walks that the calf will compare, under the same conditions.
  claim result.act == :practice and result.conditions == conditions
  claim result.actor.gait == calf.next_gait() and result.actor.follows(conditions)
  claim result.pale_calf is some(pale) and pale.gait == calf.gait and pale.follows(conditions)

  pale_calf = Actor.walking(calf.gait, conditions.ground)
  Scene { ..Scene.walking(:practice, calf.next_gait(), conditions), pale_calf }
}

pub fn Scene.bring_back(calf: Calf, choice: Choice) -> Scene {
  // It starts the trail's gait and the calf's own, both under the trail's conditions.
  spec held = choice.trail.conditions
  claim result.act == :bring_back(choice) and result.conditions == held
  claim result.actor.gait == choice.trail.gait and result.actor.follows(held)
  claim result.pale_calf is some(pale) and pale.gait == calf.gait and pale.follows(held)

  trail = choice.trail
  pale_calf = Actor.walking(calf.gait, trail.conditions.ground)
  Scene { ..Scene.walking(:bring_back(choice), trail.gait, trail.conditions), pale_calf }
}

pub fn Scene.race(gait: Gait, ground: Ground, member: Member) -> Scene {
  // For the calf, it's a walk alone. The member walks in the gait of its trial.
  claim result.act == :alone and result.actor.gait == gait and result.conditions.ground == ground
  claim result.member is some(shown) and shown.actor.gait == member.gait

  Scene {
    ..Scene.walking(:alone, gait, Conditions { support: 0, ground }),
    member: RacingMember { label: member.label(), actor: Actor.walking(member.gait, ground) },
  }
}

pub fn Scene.nap(gait: Gait, ground: Ground) -> Scene {
  conditions = Conditions { support: 0, ground }
  Scene { act: :nap, conditions, support: 0, actor: Actor.asleep(gait, ground) }
}

pub fn Scene.is_disturbed(self) -> Bool { @disturbed_at is not none }

pub fn Scene.seconds(self) -> F64 { F64(@ticks) / F64(ticks_a_second) }

// The calf feels the change at once, but a walk that's under way no longer counts.
pub fn Scene.move_sling(edit self, support: Support) {
  claim if old @is_disturbed() { @is_disturbed() }
  claim @conditions == old @conditions

  if support == @support or @act == :nap { return }
  if @actor.is_walking() or @is_disturbed() { @disturbed_at = @ticks }
  @support = support
}

// A sleeping calf doesn't wake when its ground is changed.
pub fn Scene.move_bed(edit self, ground: Ground) {
  if @act == :nap { @conditions.ground = ground }
}

pub fn Scene.advance(edit self) -> Cue? {
  claim @is_disturbed() == old @is_disturbed() and @conditions == old @conditions
  claim if result == Cue.fair_walk_ended { not @is_disturbed() and @support == @conditions.support }
  claim @act == old @act and @actor.gait == old @actor.gait

  // A walk is reported just as it ends, unless the sling moved. It's the very one that's scored.
  claim (result == Cue.fair_walk_ended)
    == (old @actor.is_walking() and not @actor.is_walking() and not @is_disturbed())
  claim if result == Cue.fair_walk_ended {
    @actor.walk is some(walk) and walk.outcome() == outcome_of(@actor.gait, @conditions)
  }

  // A race is neither judged nor over until both have walked to their ends. The member has then
  // done just what its gait does with no sling.
  claim @member?.actor.gait == old @member?.actor.gait
  claim if @member is some(member) and (result == Cue.race_ended or result == Cue.over) {
    no_sling = Conditions { support: 0, ground: @conditions.ground }
    not @actor.is_walking()
      and member.actor.walk is some(walk)
      and walk.outcome() == outcome_of(member.actor.gait, no_sling)
  }

  was_walking = @actor.is_walking()
  @ticks += 1
  @actor.advance(@support)
  if edit @pale_calf is some(pale_calf) { pale_calf.advance(@support) }
  if edit @member is some(member) { member.actor.advance(0) }

  if was_walking and not @actor.is_walking() and not @is_disturbed() { return :fair_walk_ended }
  if @member is some(member) { return race_cue(@actor, member.actor) }
  if @disturbed_at is some(then) {
    return if @ticks - then >= linger_ticks { :over } else { none }
  }

  is_over = match @act {
    :waiting => false
    :nap => @ticks >= nap_ticks
    :practice => @actor.still_ticks >= linger_ticks
    :alone | :bring_back(_) | :replay(_) => @actor.still_ticks >= 2 * linger_ticks
  }

  if is_over { :over } else { none }
}

fn race_cue(calf: Actor, member: Actor) -> Cue? {
  if calf.is_walking() or member.is_walking() { return none }
  still_ticks = min(calf.still_ticks, member.still_ticks)
  if still_ticks == 1 {
    :race_ended
  } else if still_ticks >= 2 * linger_ticks {
    :over
  } else {
    none
  }
}
