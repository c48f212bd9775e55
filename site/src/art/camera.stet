import ../rules/vector { Vector, at }

// How many meters the canvas shows from top to bottom, and how many of those are below the hooves.
pub const view_height = 2.1
const foreground = 0.36

// What's in view, in meters.
pub data Camera { left: F64, width: F64 }

// Keeps the calf a little to the left of center, so that you can see where it's going.
pub fn Camera.following(x: F64, aspect: F64) -> Camera {
  width = view_height * aspect
  Camera { left: x - 0.42 * width, width }
}

pub fn Camera.right(self) -> F64 { @left + @width }

pub fn Camera.bottom(self) -> F64 { -foreground }

pub fn Camera.top(self) -> F64 { view_height - foreground }

// A distant layer slides by more slowly. Its `nearness` is 1 at the track and 0 at the sky. This
// gives the place where such a layer has its origin, and the camera as that layer sees it.
pub fn Camera.layer(self, nearness: F64) -> (Vector, Camera) {
  shift = (@left + 0.42 * @width) * (1.0 - nearness)
  (at(shift, 0.0), Camera { left: @left - shift, width: @width })
}

// The numbers of the things that could be in view, in a row that has one every `spacing` meters.
pub fn Camera.slots(self, spacing: F64) -> List<Int> {
  first = (@left / spacing).floor().to_int_clamped() - 1
  List.filled_by((@width / spacing).ceil().to_int_clamped(0, 2000) + 4, i => first + i)
}

// A number from 0 to 1 that looks random, but is always the same for one slot and purpose.
pub fn scatter(slot: Int, purpose: Int) -> F64 {
  (43758.5453 * (12.9898 * F64(slot) + 78.233 * F64(purpose)).sin()).floor_mod(1.0)
}

test "the slots cover the whole view" {
  slots = Camera { left: -1.2, width: 3.0 }.slots(0.5)
  expect slots.first() == -4 and slots.last() == 5
}
