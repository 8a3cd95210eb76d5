// How each thing looks on a canvas. Every pen here has been scaled to the card's units.
import browser
import random
import ./geometry { Point, card_height, card_width }
import ./marks { Line, Mark }
import ./materials { Stock }
import ./vector { Vector }

pub type Pen = CanvasRenderingContext2D

pub fn pen_of(canvas: HTMLCanvasElement) -> Pen {
  canvas.get_context("2d") else panic("these canvases are only used for 2D drawing")
}

// Wipes a canvas and gives it `scale` pixels to a unit, with `margin` units of table round the
// card.
pub fn reset(canvas: HTMLCanvasElement, scale: F64, margin: Int = 0) {
  canvas.width = (F64(card_width + 2 * margin) * scale).round()
  canvas.height = (F64(card_height + 2 * margin) * scale).round()
  pen = pen_of(canvas)
  pen.scale(scale, scale)
  pen.translate(margin, margin)
  pen.line_cap = :round
  pen.line_join = :round
}

// The bare card, with a few fibers in it.
pub fn stock(pen: Pen, chosen: Stock) {
  pen.fill_style = chosen.color
  pen.fill_rect(-1, -1, card_width + 2, card_height + 2)

  var rng = random.new(7)
  pen.line_width = 0.7
  for color in ["rgb(255 255 255 / 0.09)", "rgb(70 45 10 / 0.045)"] {
    pen.stroke_style = color
    pen.begin_path()
    for _ in 0..1500 {
      (x, y) = (rng.below(card_width), rng.below(card_height))
      pen.move_to(x, y)
      pen.line_to(x + rng.between(-5, 5), y + rng.between(-5, 5))
    }

    pen.stroke()
  }
}

// A mark as it will look for good, once all the glue has dried clear.
pub fn lasting(pen: Pen, mark: Mark) {
  if mark is :line(line) {
    stroke_beads(pen, line.beads, F64(2 * line.radius), "rgb(190 170 130 / 0.11)")
  }
}

// A mark's part in the picture of wet glue. As on the card, it hides whatever is under it, so the
// tint that's left is just the glue that can still catch a dot.
pub fn wetness(pen: Pen, mark: Mark, throws: Size) {
  pen.global_composite_operation = :destination_out
  if mark is :line(line) { stroke_beads(pen, line.beads, F64(2 * line.radius), "black") }
  pen.global_composite_operation = :source_over
  if mark is :line(line) and line.throws_left(throws) > 0 { wet_line(pen, line, throws) }
}

// A glossy bead, which grows paler as it dries.
fn wet_line(pen: Pen, line: Line, throws: Size) {
  pallor = 12 - 12 * line.throws_left(throws) / line.glue.wet_throws
  (hue, width) = (line.glue.hue, F64(2 * line.radius))
  stroke_beads(pen, line.beads, width, "hsl({hue} 78% {54 + pallor}%)")
  stroke_beads(pen, line.beads, width * 0.9 - 1.5, "hsl({hue} 95% {70 + pallor}%)")

  pen.save()
  pen.translate(-width * 0.13, -width * 0.17)
  stroke_beads(pen, line.beads, width * 0.36, "rgb(255 255 255 / 0.3)")
  stroke_beads(pen, line.beads, 0.8 + width * 0.07, "rgb(255 255 255 / 0.85)")
  pen.restore()
}

// Beads are at whole units, so the line goes through the points between them, which is smoother.
fn stroke_beads(pen: Pen, beads: [Point], width: F64, color: Str) {
  first = beads.first() else return
  last = beads[beads.size - 1]
  pen.begin_path()
  pen.move_to(first.x, first.y)
  for i in 1..beads.size {
    between = Vector.of(beads[i - 1]).toward(Vector.of(beads[i]), 0.5)
    pen.line_to(between.x, between.y)
  }

  // Some browsers draw nothing for a line with no length, so a lone bead is given a little.
  pen.line_to(F64(last.x) + 0.01, last.y)
  pen.line_width = width
  pen.stroke_style = color
  pen.stroke()
}
