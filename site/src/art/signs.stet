// Draws the words and markers that float over the scene.
import ../rules/vector { Vector, at, progress }
import ../stage/actor { Actor }
import ../stage/scene { RacingMember, Scene }
import ./camera { Camera }
import ./figure { slate }
import ./pen { Pen }

const ink = "#3a2418"
const paper = "#fdf3e1"

pub fn draw_tag(pen: Pen, text: Str, center: Vector, color: Str, size: F64 = 0.065) {
  half = at(0.3 * size * F64(text.char_count()), 0.0)
  pen.line(color, 1.8 * size, center - half, center + half)
  pen.label("#ffffff", text, center, size)
}

pub fn draw_load(pen: Pen, scene: Scene) {
  actor = scene.actor
  if scene.support == 0 { return }
  percent = actor.sling_percent()
  place = at(actor.body.position.x - 0.48, 0.98)
  if percent == 0 {
    draw_tag(pen, "sling slack", place, ink)
  } else {
    draw_tag(pen, "{percent}% on sling", place, "#1f7a80")
  }
}

// A member's name goes over its back, or at the picture's edge while it's out of sight.
pub fn draw_name(pen: Pen, camera: Camera, member: RacingMember) {
  body = member.actor.body.position
  text = if body.x > camera.right() {
    "{member.label} →"
  } else if body.x < camera.left {
    "← {member.label}"
  } else {
    member.label
  }

  draw_tag(pen, text, name_place(camera, body), slate.far_fur, size: 0.08)
}

// The left edge pushes the name toward the member's face, so it first rises clear of the ears.
fn name_place(camera: Camera, body: Vector) -> Vector {
  (back, leftmost) = (body.x - 0.12, camera.left + 0.38)
  x = max(leftmost, min(back, camera.right() - 0.38))
  at(x, body.y + 0.5 + 0.35 * progress(back - leftmost, 0.15, 0.0))
}

// A small map of the whole track, since the bottle is usually out of sight.
pub fn draw_course(pen: Pen, camera: Camera, scene: Scene) {
  end = at(camera.right() - 0.2, camera.top() - 0.15)
  start = end - at(0.3 * camera.width, 0.0)
  pen.line("rgb(58 36 24 / 0.3)", 0.15, start - at(0.02, 0.0), end + at(0.06, 0.0))
  pen.line(paper, 0.008, start, end)
  pen.line("#ffffff", 0.045, end + at(0.05, -0.025), end + at(0.05, 0.01))
  pen.line("#d9705a", 0.018, end + at(0.05, 0.035), end + at(0.05, 0.05))
  if scene.pale_calf is some(pale_calf) {
    pen.disc("rgb(255 255 255 / 0.7)", along(pale_calf, start, end), 0.03)
  }

  if scene.member is some(member) {
    pen.disc(paper, along(member.actor, start, end), 0.056)
    pen.disc(slate.far_fur, along(member.actor, start, end), 0.048)
  }

  pen.disc(paper, along(scene.actor, start, end), 0.036)
  pen.disc("#d9822f", along(scene.actor, start, end), 0.027)
}

fn along(actor: Actor, start: Vector, end: Vector) -> Vector {
  start + (end - start) * progress(actor.body.position.x, 0.0, 10.0)
}

pub fn draw_snores(pen: Pen, scene: Scene) {
  for i in 0..3 {
    age = (0.4 * scene.seconds() + F64(i) / 3.0).floor_mod(1.0)
    place = at(0.62 + 0.3 * age + 0.04 * (9.0 * age).sin(), 0.4 + 0.55 * age)
    pen.faded(progress(age, 1.0, 0.7), () => pen.label(ink, "z", place, 0.09 + 0.11 * age))
  }
}
