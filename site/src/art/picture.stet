// Puts the whole picture together.
import browser
import ../rules/sling { Support }
import ../stage/actor { Actor }
import ./figure { draw_calf, tawny }
import ./pen { Pen }
import ./pose { Pose }
import ./rig { draw_rig }

// How many meters the canvas shows from top to bottom, and how many of those are below the hooves.
pub const view_height = 2.1
const foreground = 0.36

pub fn draw(canvas: HTMLCanvasElement, actor: Actor, support: Support, seconds: F64) {
  pen = Pen.of(canvas) else return
  (width, height) = (F64(canvas.client_width), F64(canvas.client_height))
  scale = height / view_height
  pen.context.fill_style = "#f7dcb0"
  pen.context.fill_rect(0, 0, width, height)

  pen.context.translate(0.4 * width, height - foreground * scale)
  pen.context.scale(scale, -scale)
  pose = Pose.of(actor, seconds, 0.0)
  draw_calf(pen, pose, tawny, () => draw_rig(pen, pose, support, actor.load))
}
