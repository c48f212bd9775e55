// Turns real time into the scene's ticks, and acts on the cues that they bring.
import ../rules/body { ticks_a_second }
import ./play
import ./results

pub const speeds = [1, 3, 10]

pub var speed = 1

// The part of a tick that the last frame had left over.
var spare_ticks = 0.0

pub fn set_speed(times: Int) { @speed = times }

pub fn pass_time(seconds: F64) {
  times = match play.act {
    :practice => @speed
    :nap => min(@speed, 3)
    else => 1
  }

  @spare_ticks += seconds * F64(times * ticks_a_second)
  while @spare_ticks >= 1.0 {
    @spare_ticks -= 1.0
    match play.advance_scene() else continue {
      :fair_walk_ended => results.finish_walk()
      :race_ended => results.finish_race()
      :over => play.next_scene()
    }
  }
}
