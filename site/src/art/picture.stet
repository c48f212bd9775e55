// Puts the whole picture together.
import browser
import ../rules/sling { Support }
import ../rules/vector { at }
import ../stage/actor { Actor }
import ./camera { Camera, view_height }
import ./figure { draw_calf, tawny }
import ./pen { Pen }
import ./pose { Pose }
import ./rig { draw_rig }
import ./savanna { draw_savanna }
import ./track { draw_track }

pub fn draw(canvas: HTMLCanvasElement, actor: Actor, support: Support, seconds: F64) {
  pen = Pen.of(canvas) else return
  (width, height) = (F64(canvas.client_width), F64(max(canvas.client_height, 1)))
  camera = Camera.following(actor.body.position.x, width / height)
  pen.context.scale(height / view_height, -height / view_height)
  pen.context.translate(-camera.left, -camera.top())

  draw_savanna(pen, camera, 0.0)
  draw_track(pen, camera, actor.ground)
  pose = Pose.of(actor, seconds, 0.0)
  pen.oval("rgb(50 30 10 / 0.16)", at(pose.center.x, 0.0), 0.5, 0.035)
  draw_calf(pen, pose, tawny, () => draw_rig(pen, pose, support, actor.load))
}
