// A pen draws on a canvas in the level's feet.
import browser
import math { tau }
import ./color { Color, ink, white }
import ../rules/level
import ../rules/vector { Vector }

// `pixel` is the feet across one pixel, for things that have to stay legible on a small screen.
pub data Pen { context: CanvasRenderingContext2D, pixel: F64 }

pub fn pixel_for(canvas_width: F64) -> F64 { (level.width / canvas_width).clamp(0.11, 0.22) }

// Wipes the canvas, and gives it as many pixels as it covers on the screen.
pub fn Pen.fresh(canvas: HTMLCanvasElement) -> Pen? {
  context = try canvas.get_context("2d")
  if canvas.client_width == 0 { return none }
  scale = F64(canvas.client_width) * window.device_pixel_ratio / level.width
  across = (level.width * scale).round().to_int_clamped()
  down = (level.height * scale).round().to_int_clamped()
  if canvas.width != across or canvas.height != down {
    canvas.width = across
    canvas.height = down
  }

  context.set_transform(scale, 0, 0, scale, 0, 0)
  context.clear_rect(0, 0, level.width + 1.0, level.height + 1.0)
  context.line_cap = :round
  context.line_join = :round
  Pen { context, pixel: pixel_for(F64(canvas.client_width)) }
}

pub fn Pen.trace(self, points: [Vector]) {
  @context.begin_path()
  for point in points { @context.line_to(point.x, point.y) }
}

fn Pen.stroke(self, color: Str, width: F64) {
  @context.stroke_style = color
  @context.line_width = width
  @context.stroke()
}

fn Pen.fill(self, color: Str) {
  @context.fill_style = color
  @context.fill()
}

pub fn Pen.line(self, points: [Vector], color: Str, width: F64) {
  @trace(points)
  @stroke(color, width)
}

pub fn Pen.shape(self, points: [Vector], color: Str) {
  @trace(points)
  @fill(color)
}

pub fn Pen.disc(self, center: Vector, radius: F64, color: Str) {
  @context.begin_path()
  @context.arc(center.x, center.y, radius, 0, tau)
  @fill(color)
}

// These are filled as one shape, so a faint color is no stronger where they overlap.
pub fn Pen.discs(self, centers: [Vector], radius: F64, color: Str) {
  @context.begin_path()
  for center in centers {
    @context.move_to(center.x + radius, center.y)
    @context.arc(center.x, center.y, radius, 0, tau)
  }

  @fill(color)
}

// Fills a shape with colors that are evenly spaced from one height to another.
pub fn Pen.fade(self, points: [Vector], top: F64, bottom: F64, colors: [Text]) {
  gradient = @context.create_linear_gradient(0, top, 0, bottom)
  for i, color in colors {
    gradient.add_color_stop(F64(i) / F64(colors.size - 1), color)
  }

  @trace(points)
  @context.fill_style = gradient
  @context.fill()
}

pub fn Pen.glow(self, center: Vector, radius: F64, color: Color, opacity: F64) {
  gradient = @context.create_radial_gradient(center.x, center.y, 0, center.x, center.y, radius)
  for stop in [0.0, 0.25, 0.5, 0.75, 1.0] {
    gradient.add_color_stop(stop, color.css(opacity: opacity * (1.0 - stop) * (1.0 - stop)))
  }

  @context.fill_style = gradient
  @context.fill_rect(center.x - radius, center.y - radius, 2.0 * radius, 2.0 * radius)
}

pub fn Pen.dashes(self, points: [Vector], color: Str, width: F64, dash: F64, gap: F64) {
  @context.set_line_dash([dash, gap])
  @line(points, color, width)
  @context.set_line_dash(List<F64>())
}

// `share` is how much of the ring to draw, clockwise from the top.
pub fn Pen.ring(self, center: Vector, radius: F64, color: Str, width: F64, share: F64 = 1.0) {
  @context.begin_path()
  @context.arc(center.x, center.y, radius, -tau / 4.0, (share - 0.25) * tau)
  @stroke(color, width)
}

// `size` is in pixels.
pub fn Pen.text(self, text: Str, center: Vector, color: Str, size: F64 = 12.0) {
  @context.save()
  @context.translate(center.x, center.y)
  @context.scale(@pixel, @pixel)
  @context.font = "600 {size}px system-ui, sans-serif"
  @context.text_align = :center
  @context.fill_style = color
  @context.fill_text(text, 0, size * 0.36)
  @context.restore()
}

// Text on a dark pill, which is kept inside the picture.
pub fn Pen.tag(self, text: Str, near: Vector, color: Color) {
  @context.font = "600 12px system-ui, sans-serif"
  half = Vector { x: @context.measure_text(text).width / 2.0 * @pixel }
  margin = half.x + 12.0 * @pixel
  center = Vector {
    x: near.x.clamp(margin, level.width - margin),
    y: near.y.clamp(12.0 * @pixel, level.height - 12.0 * @pixel),
  }

  @line([center - half, center + half], ink.css(opacity: 0.9), 19.0 * @pixel)
  @text(text, center, color.mix(white, 0.2).css())
}
