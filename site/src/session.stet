// The page's state, and everything that a person can do to it.
import ./rules/body { ticks_a_second }
import ./rules/calf { Verdict }
import ./rules/ground { Ground }
import ./rules/hour { Hour }
import ./rules/sling { Support }
import ./rules/walk { Conditions }
import ./stage/scene { Cue, Scene }

pub const speeds = [1, 3, 10]

// The result of the latest walk that counted.
pub type News = tried(number: Int, verdict: Verdict)

pub var hour = Hour(u32(Random.below(1_000_000_000)))
pub var conditions = Conditions { support: 60, ground: :grass }
pub var scene = Scene.waiting(@hour.calf.gait, @conditions)
pub var news: News? = none
pub var speed = 1

// This stays true through a nap, so that practice goes on afterward.
var wants_practice = false

// The part of a tick that the last frame had left over.
var spare_ticks = 0.0

pub live calf = @hour.calf
pub live act = @scene.act
pub live is_practicing = @wants_practice and not @calf.is_worn_out()

pub fn set_support(support: Support) {
  @conditions.support = support
  @scene.move_sling(support)
}

pub fn set_ground(ground: Ground) {
  if ground == @conditions.ground { return }
  @conditions.ground = ground
  next_scene()
}

pub fn set_speed(times: Int) { @speed = times }

pub fn toggle_practice() {
  if @calf.is_worn_out() { return }
  @wants_practice = not @wants_practice
  next_scene()
}

pub fn pass_time(seconds: F64) {
  pace = if @act == :practice { @speed } else { 1 }
  @spare_ticks += seconds * F64(pace * ticks_a_second)
  while @spare_ticks >= 1.0 {
    @spare_ticks -= 1.0
    match @scene.advance() else continue {
      :fair_walk_ended => count_walk()
      :over => next_scene()
    }
  }
}

fn count_walk() {
  if @hour.practice(@scene.conditions) is some(verdict) { @news = :tried(@calf.tries, verdict) }
}

// A walk that's cut short by this doesn't count, and takes none of the calf's time or energy.
fn next_scene() {
  @scene = if @is_practicing {
    Scene.practice(@calf, @conditions)
  } else {
    Scene.waiting(@calf.gait, @conditions)
  }
}
