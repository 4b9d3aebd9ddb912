// A pen for the canvas. Shapes are SVG path data. Any drawing can be made in ink and color, or
// roughed out in blue pencil, which is how the comic shows what hasn't happened yet.
import browser
import math { tau }
import ./colors { ink, pencil, white }

const outline_width = 2.2

pub data Pen { context: CanvasRenderingContext2D, is_pencil: Bool = false }

pub fn Pen.in_pencil(self) -> Pen { Pen { ..self, is_pencil: true } }

// Draws with the origin moved to (x, y). `turn` is in radians, and `flip` swaps left and right.
pub fn Pen.at(
  self,
  x: F64,
  y: F64,
  draw: fn(),
  scale: F64 = 1.0,
  turn: F64 = 0.0,
  flip: Bool = false,
) {
  @context.save()
  @context.translate(x, y)
  @context.rotate(turn)
  @context.scale(if flip { -scale } else { scale }, scale)
  draw()
  @context.restore()
}

pub fn Pen.inside(self, path: Str, draw: fn()) {
  @context.save()
  @context.clip(Path2D(path))
  draw()
  @context.restore()
}

pub fn Pen.faded(self, opacity: F64, draw: fn()) {
  @context.save()
  @context.global_alpha = opacity
  draw()
  @context.restore()
}

// Color with no outline. The pencil leaves the paper bare.
pub fn Pen.wash(self, path: Str, color: Str) { @fill(Path2D(path), color) }

pub fn Pen.line(self, path: Str, color: Str = ink, width: F64 = outline_width) {
  @stroke(Path2D(path), color, width)
}

pub fn Pen.shape(self, path: Str, color: Str) {
  outline = Path2D(path)
  @fill(outline, color)
  @stroke(outline, ink, outline_width)
}

pub fn Pen.oval(self, x: F64, y: F64, across: F64, down: F64, color: Str) {
  @shape(oval_path(x, y, across, down), color)
}

pub fn Pen.box(self, x: F64, y: F64, width: F64, height: F64, color: Str) {
  @shape(box_path(x, y, width, height), color)
}

// A solid spot, even in pencil.
pub fn Pen.dot(self, x: F64, y: F64, radius: F64, color: Str = ink) {
  @context.fill_style = if @is_pencil { pencil } else { color }
  @context.fill(Path2D(oval_path(x, y, radius, radius)))
}

// A thick line with an outline, for an arm or a pole.
pub fn Pen.tube(self, path: Str, color: Str, width: F64) {
  spine = Path2D(path)
  @trace(spine, if @is_pencil { pencil } else { ink }, width + (if @is_pencil { 2.6 } else { 4.0 }))
  @trace(spine, if @is_pencil { white } else { color }, width)
}

pub fn Pen.dotted(self, path: Str, color: Str, size: F64, gap: F64, offset: F64 = 0.0) {
  @context.save()
  @context.set_line_dash([0.01, gap])
  @context.line_dash_offset = offset
  @trace(Path2D(path), color, size)
  @context.restore()
}

// Newsprint dots, which shrink to nothing on their way down from the top edge.
pub fn Pen.halftone(self, width: F64, rows: Int, color: Str) {
  if @is_pencil { return }
  for row in 0..rows {
    size = 5.0 * F64(rows - row) / F64(rows)
    @dotted("M{row % 2 * 4} {row * 7} H{width}", color, size, 8.0)
  }
}

fn Pen.fill(self, path: Path2D, color: Str) {
  @context.fill_style = if @is_pencil { white } else { color }
  @context.fill(path)
}

fn Pen.stroke(self, path: Path2D, color: Str, width: F64) {
  if @is_pencil { @trace(path, pencil, min(width * 0.7, 2.0)) } else { @trace(path, color, width) }
}

fn Pen.trace(self, path: Path2D, color: Str, width: F64) {
  @context.stroke_style = color
  @context.line_width = width
  @context.stroke(path)
}

pub fn oval_path(x: F64, y: F64, across: F64, down: F64) -> Text {
  "M{x - across} {y} a{across} {down} 0 1 0 {2.0 * across} 0 a{across} {down} 0 1 0 {-2.0 * across} 0Z"
}

pub fn box_path(x: F64, y: F64, width: F64, height: F64) -> Text {
  "M{x} {y} h{width} v{height} h{-width}Z"
}

pub fn star_path(points: Int, inner: F64, outer: F64) -> Text {
  corners = List.filled_by(2 * points, i => {
    angle = tau * F64(i) / F64(2 * points)
    radius = if i % 2 == 0 { outer } else { inner }
    "{radius * angle.sin()} {-radius * angle.cos()}"
  })

  "M{corners.join(" L")}Z"
}

// Wipes a canvas, and returns a pen for which the canvas is `width` units across.
pub fn for_canvas(canvas: HTMLCanvasElement, width: F64) -> Pen? {
  context = try canvas.get_context("2d")
  scale = F64(canvas.width) / width
  context.reset_transform()
  context.clear_rect(0, 0, canvas.width, canvas.height)
  context.scale(scale, scale)
  context.line_cap = :round
  context.line_join = :round
  Pen { context }
}
