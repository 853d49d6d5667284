// Prints on a canvas as a two-plate press would, with the colors a little off from the lines.
import browser
import vectors { vec2 }
import ./flat { Point, Shape }
import ./inks { Ink }

const misregistration = vec2(1.5, 1.0)

const typeface =
  `"Iowan Old Style", "Palatino Linotype", Palatino, Georgia, "Liberation Serif", serif`

// `zoom` is how many pixels of the page each of the figure's own units takes.
pub type Press {
  pen: CanvasRenderingContext2D,
  halftone: CanvasPattern,
  pub readonly zoom: F64 = 1.0,
}

pub fn for_canvas(canvas: HTMLCanvasElement) -> Press? {
  pen = try canvas.get_context("2d")
  tile = OffscreenCanvas(4, 4)
  dots = try tile.get_context("2d")
  dots.fill_style = inks.black.thinned(0.55).css()
  dots.fill_rect(0, 0, 1.2, 1.2)
  dots.fill_rect(2, 2, 1.2, 1.2)
  Press { pen, halftone: try pen.create_pattern(tile, "repeat") }
}

// Wipes the canvas, and fits a figure of this size to it.
pub fn Press.begin_sheet(edit self, size: Point) {
  canvas = @pen.canvas
  @zoom = max(F64(canvas.client_width), 1.0) / size.x
  scale = @zoom * min(window.device_pixel_ratio, 2.0)
  width = (size.x * scale).round().to_int_clamped()
  if canvas.width != width or canvas.height != (size.y * scale).round().to_int_clamped() {
    canvas.width = width
    canvas.height = (size.y * scale).round()
  }

  @pen.set_transform(scale, 0, 0, scale, 0, 0)
  @pen.clear_rect(0, 0, size.x + 1.0, size.y + 1.0)
  @pen.line_cap = :round
  @pen.line_join = :round
}

pub fn Press.faded(self, opacity: F64, draw: fn()) {
  @pen.global_alpha = opacity
  draw()
  @pen.global_alpha = 1
}

fn Press.trace(self, shapes: [Shape], shift: Point) {
  @pen.begin_path()
  for shape in shapes {
    for index, point in shape {
      (x, y) = (point.x + shift.x, point.y + shift.y)
      if index == 0 { @pen.move_to(x, y) } else { @pen.line_to(x, y) }
    }
  }
}

pub fn Press.color(self, shapes: [Shape], ink: Ink) { @fill(shapes, ink, misregistration) }

// Fills in register, for whatever is too small or too exact to be let slip.
pub fn Press.solid(self, shapes: [Shape], ink: Ink) { @fill(shapes, ink, vec2(0.0, 0.0)) }

fn Press.fill(self, shapes: [Shape], ink: Ink, shift: Point) {
  if shapes.is_empty() { return }
  @trace(shapes, shift)
  @pen.fill_style = ink.css()
  @pen.fill()
}

pub fn Press.stipple(self, shapes: [Shape]) {
  if shapes.is_empty() { return }
  @trace(shapes, vec2(0.0, 0.0))
  @pen.fill_style = @halftone
  @pen.fill()
}

pub fn Press.lines(self, paths: [Shape], width: F64, ink: Ink = inks.black) {
  if paths.is_empty() { return }
  @trace(paths, vec2(0.0, 0.0))
  @pen.line_width = width
  @pen.stroke_style = ink.css()
  @pen.stroke()
}

pub fn Press.outline(self, shape: Shape, width: F64, ink: Ink = inks.black) {
  @lines([shape + [shape[0]]], width, ink: ink)
}

// Returns the line round the outside of some overlapping solids, given their `edges` and the shapes
// that fill each. It's cut out on the sheet, which has to be blank and is left so.
pub fn Press.cut_tracing(
  self,
  edges: [Shape],
  solids: [List<Shape>],
  width: F64,
  ink: Ink,
) -> CanvasPattern? {
  @lines(edges, 2.0 * width, ink: ink)
  @pen.global_composite_operation = :destination_out
  for shapes in solids { @solid(shapes, inks.black) }
  @pen.global_composite_operation = :source_over

  tracing = @pen.create_pattern(@pen.canvas, "no-repeat")
  @in_pixels(() => @pen.clear_rect(0, 0, @pen.canvas.width, @pen.canvas.height))
  tracing
}

pub fn Press.lay_tracing(self, tracing: CanvasPattern) {
  @pen.fill_style = tracing
  @in_pixels(() => @pen.fill_rect(0, 0, @pen.canvas.width, @pen.canvas.height))
}

fn Press.in_pixels(self, draw: fn()) {
  @pen.save()
  @pen.reset_transform()
  draw()
  @pen.restore()
}

pub fn Press.write(
  self,
  words: Str,
  at: Point,
  size: F64,
  align: CanvasTextAlign = :center,
  ink: Ink = inks.black,
) {
  @pen.font = "italic {size.round_to(1)}px {typeface}"
  @pen.text_align = align
  @pen.text_baseline = :middle
  @pen.fill_style = ink.css()
  @pen.fill_text(words, at.x, at.y)
}
