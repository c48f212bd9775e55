// The sling is a springy band under the calf's belly. Held high, it carries most of the calf. Held
// low, it hangs slack, and bears weight only if the calf sinks into it.
import ./vector { progress }

// How high the sling is held. At 0, it's off the calf altogether.
pub type Support = Int where 0 <= it <= 100

// The weight on the sling, in thousandths of the calf's.
pub type Load = Int where 0 <= it <= 5000

const springiness = 3.36
const damping = 0.41

// The sling is taut whenever the calf's body is lower than this, in meters.
pub fn taut_height(support: Support) -> F64 { 0.42 + 0.0044 * F64(support) }

// `height` and `rise` are the body's, in meters and meters a second.
pub fn load(support: Support, height: F64, rise: F64) -> Load {
  // A sling that's off or slack bears nothing.
  claim if support == 0 or height >= taut_height(support) { result == 0 }

  stretch = taut_height(support) - height
  if support == 0 or stretch <= 0.0 { return 0 }
  share = springiness * stretch - damping * rise * progress(stretch, 0.0, 0.05)

  // Rounding up means that even the lightest touch is counted.
  (share * 1000.0).ceil().to_int_clamped(0, 5000)
}

expect load(100, 0.6, 0.0) == 874
expect load(20, 0.58, 0.0) == 0
expect load(20, 0.50799, 0.0) == 1
expect load(0, 0.2, -1.0) == 0
