// Puts the whole picture together.
import browser
import ../rules/calf { Calf, drowsy_energy, hour_seconds }
import ../rules/vector { at, progress }
import ../rules/walk { Walk }
import ../stage/scene { Scene }
import ./camera { Camera, view_height }
import ./figure { draw_calf, ghostly, slate, tawny }
import ./pen { Pen }
import ./pose { Pose, mix }
import ./prints { draw_print }
import ./rig { draw_rig, hand_position }
import ./savanna { draw_savanna }
import ./signs { draw_course, draw_load, draw_name, draw_snores, draw_tag }
import ./track { draw_track }

const shadow = "rgb(50 30 10 / 0.16)"

// `is_kept` is the verdict on the scene's try, once it has one. `seconds` is any steady clock.
pub fn draw(canvas: HTMLCanvasElement, scene: Scene, calf: Calf, is_kept: Bool?, seconds: F64) {
  pen = Pen.of(canvas) else return
  (width, height) = (F64(canvas.client_width), F64(max(canvas.client_height, 1)))
  camera = Camera.following(point_of_interest(scene), width / height)
  pen.context.scale(height / view_height, -height / view_height)
  pen.context.translate(-camera.left, -camera.top())

  draw_savanna(pen, camera, progress(F64(calf.seconds), 0.0, F64(hour_seconds)))
  draw_track(pen, camera, scene.conditions.ground)
  if scene.actor.walk is some(walk) { draw_trail(pen, camera, walk) }
  if scene.pale_calf is some(pale_calf) {
    // It walks a little farther from the eye, and so a little higher.
    pen.placed(
      at(0.0, 0.04),
      () => draw_calf(pen, Pose.of(pale_calf, seconds, 0.0), ghostly, () => {}),
    )
  }

  if scene.member is some(member) {
    // Its lane is farther off still, so that it shows even when the two are level.
    pen.placed(at(0.0, 0.07), () => {
      pen.oval(shadow, at(member.actor.body.position.x, 0.0), 0.5, 0.035)
      draw_calf(pen, Pose.of(member.actor, seconds, 0.0), slate, () => {})
    })
  }

  pose = Pose.of(scene.actor, seconds, progress(F64(calf.energy), F64(drowsy_energy), 0.0))
  pen.oval(shadow, at(pose.center.x, 0.0), 0.5, 0.035)
  draw_calf(pen, pose, tawny, () => draw_rig(pen, pose, scene.support, scene.actor.load))

  if scene.act == :nap { draw_snores(pen, scene) }
  if scene.act == :waiting and calf.tries == 0 {
    draw_tag(pen, "↕ drag me", hand_position(pose, scene.support) + at(0.4, 0.06), "#5b4030")
  }

  draw_load(pen, scene)
  draw_course(pen, camera, scene)
  if scene.member is some(member) { draw_name(pen, camera, member) }
  if is_kept is some(kept) {
    place = at(pose.center.x + 0.7, 1.32 + 0.04 * min(scene.actor.still_seconds(), 1.0))
    (word, color) = if kept { ("Kept!", "#3f7d2c") } else { ("Dropped", "#7a6a5c") }
    draw_tag(pen, word, place, color, size: 0.1)
  }
}

// The camera follows the calf. If a member is still walking when that's done, it glides over there.
fn point_of_interest(scene: Scene) -> F64 {
  calf = scene.actor
  member = scene.member?.actor else return calf.body.position.x
  if member.still_ticks >= calf.still_ticks { return calf.body.position.x }
  glide = progress(calf.still_seconds(), 0.5, 1.3)
  mix(calf.body.position, member.body.position, glide * glide * (3.0 - 2.0 * glide)).x
}

fn draw_trail(pen: Pen, camera: Camera, walk: Walk) {
  for print in walk.prints {
    if print.x < camera.left - 0.1 { continue }
    place = at(print.x, walk.ground.height(print.x) - (if print.leg.is_left { 0.0 } else { 0.065 }))
    pen.placed(place, () => draw_print(pen, print.load), scale: 0.06)
  }
}
