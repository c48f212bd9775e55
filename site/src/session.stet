// The page's state, and everything that a person can do to it.
import ./rules/body { ticks_a_second }
import ./rules/ground { Ground }
import ./rules/hour { Hour }
import ./rules/sling { Support }
import ./stage/actor { Actor }

pub var hour = Hour(u32(Random.below(1_000_000_000)))
pub var support: Support = 70
pub var ground = Ground.grass
pub var actor = Actor.waiting(@hour.calf.gait, @ground)

// The part of a tick that the last frame had left over.
var spare_ticks = 0.0

pub fn set_support(height: Support) { @support = height }

pub fn set_ground(choice: Ground) {
  @ground = choice
  @actor = Actor.waiting(@hour.calf.gait, @ground)
}

pub fn pass_time(seconds: F64) {
  @spare_ticks += seconds * F64(ticks_a_second)
  while @spare_ticks >= 1.0 {
    @spare_ticks -= 1.0
    @actor.advance(@support)
  }
}
