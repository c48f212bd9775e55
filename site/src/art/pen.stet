// The shapes that everything is drawn with.
import browser
import math { tau }
import ../rules/vector { Vector, at }

pub data Pen { context: CanvasRenderingContext2D }

// Gives the canvas a pixel for each of the screen's, and returns a pen that works in CSS pixels.
pub fn Pen.of(canvas: HTMLCanvasElement) -> Pen? {
  context = try canvas.get_context("2d")
  ratio = min(window.device_pixel_ratio, 2.0)
  width = (F64(canvas.client_width) * ratio).round().to_int_clamped(1, 8000)
  height = (F64(canvas.client_height) * ratio).round().to_int_clamped(1, 8000)
  if canvas.width != width { canvas.width = width }
  if canvas.height != height { canvas.height = height }
  context.set_transform(ratio, 0, 0, ratio, 0, 0)
  context.line_cap = :round
  context.line_join = :round
  Pen { context }
}

// Draws with the origin, the angle and the scale changed.
pub fn Pen.placed(self, origin: Vector, draw: fn(), angle: F64 = 0.0, scale: F64 = 1.0) {
  @context.save()
  @context.translate(origin.x, origin.y)
  @context.rotate(angle)
  @context.scale(scale, scale)
  draw()
  @context.restore()
}

pub fn Pen.faded(self, opacity: F64, draw: fn()) {
  @context.save()
  @context.global_alpha = @context.global_alpha * opacity
  draw()
  @context.restore()
}

pub fn Pen.oval(self, color: Str, center: Vector, wide: F64, tall: F64, angle: F64 = 0.0) {
  @context.begin_path()
  @context.ellipse(center.x, center.y, wide, tall, angle, 0, tau)
  @fill(color)
}

pub fn Pen.disc(self, color: Str, center: Vector, radius: F64) {
  @oval(color, center, radius, radius)
}

pub fn Pen.line(self, color: Str, width: F64, from: Vector, to: Vector) {
  @curve(color, width, from, from, to)
}

pub fn Pen.curve(self, color: Str, width: F64, from: Vector, toward: Vector, to: Vector) {
  @context.begin_path()
  @context.move_to(from.x, from.y)
  @context.quadratic_curve_to(toward.x, toward.y, to.x, to.y)
  @context.stroke_style = color
  @context.line_width = width
  @context.stroke()
}

pub fn Pen.polygon(self, color: Str, corners: [Vector]) {
  @context.begin_path()
  for corner in corners { @context.line_to(corner.x, corner.y) }

  @fill(color)
}

// A polygon whose corners are all rounded off.
pub fn Pen.blob(self, color: Str, corners: [Vector]) {
  start = (corners[corners.size - 1] + corners[0]) / 2.0
  @context.begin_path()
  @context.move_to(start.x, start.y)
  for i, corner in corners {
    end = (corner + corners[(i + 1) % corners.size]) / 2.0
    @context.quadratic_curve_to(corner.x, corner.y, end.x, end.y)
  }

  @fill(color)
}

// Two discs, and what's between them.
pub fn Pen.taper(self, color: Str, from: Vector, from_radius: F64, to: Vector, to_radius: F64) {
  heading = (to.y - from.y).atan2(to.x - from.x)
  quarter = tau / 4.0
  @context.begin_path()
  @context.arc(from.x, from.y, from_radius, heading + quarter, heading - quarter)
  @context.arc(to.x, to.y, to_radius, heading - quarter, heading + quarter)
  @fill(color)
}

// The picture's y points up and its unit is a meter, so text has to be flipped and shrunk to suit.
pub fn Pen.label(self, color: Str, text: Str, center: Vector, size: F64) {
  @placed(center, () => {
    @context.scale(size / 20.0, -size / 20.0)
    @context.font = "bold 20px system-ui, sans-serif"
    @context.text_align = :center
    @context.text_baseline = :middle
    @context.fill_style = color
    @context.fill_text(text, 0, 1)
  })
}

fn Pen.fill(self, color: Str) {
  @context.fill_style = color
  @context.fill()
}

// A shape's corners, written briefly.
pub fn points(pairs: [(F64, F64)]) -> List<Vector> { pairs.map(((x, y)) => at(x, y)) }
