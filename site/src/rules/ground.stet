import json { Json }
import ./vector { progress }

// Grip is the friction under a hoof. Drag holds the calf back, and damping calms its wobbles.
pub table Ground | label: Str | grip: F64 | drag: F64 | damping: F64 | bumps: F64 {
  straw          | "Straw"    | 1.0       | 1.3       | 3.0          | 0.0
  grass          | "Grass"    | 0.9       | 0.25      | 1.0          | 0.0
  mud            | "Mud"      | 0.22      | 0.4       | 1.0          | 0.0
  stones         | "Stones"   | 0.8       | 0.25      | 1.0          | 0.05
}

pub Ground is Json

// The height of the ground, in meters. It's always level where the calf starts.
pub fn Ground.height(self, x: F64) -> F64 {
  if @bumps == 0.0 { return 0.0 }
  @bumps * progress(x, 0.4, 1.4) * (0.6 * (7.3 * x).sin() + 0.4 * (17.1 * x + 1.0).sin())
}
