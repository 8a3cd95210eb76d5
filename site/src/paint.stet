// How each thing looks on a canvas. Every pen here has been scaled to the card's units.
import browser
import math { tau }
import random
import ./cover { Cover }
import ./flight { Pose }
import ./geometry { Point, card_height, card_width }
import ./marks { Dot, LaidGlue, Line, Mark }
import ./materials { Stock }
import ./piping { smoothed }
import ./region { Region }
import ./tracing
import ./vector { Vector }

pub type Pen = CanvasRenderingContext2D

pub fn pen_of(canvas: HTMLCanvasElement) -> Pen {
  canvas.get_context("2d") else panic("these canvases are only used for 2D drawing")
}

// Wipes a canvas and gives it `scale` pixels to a unit, with `margin` units of table round the
// card.
pub fn reset(canvas: HTMLCanvasElement, scale: F64, margin: Int = 0) {
  canvas.width = (F64(card_width + 2 * margin) * scale).round()
  canvas.height = (F64(card_height + 2 * margin) * scale).round()
  pen = pen_of(canvas)
  pen.scale(scale, scale)
  pen.translate(margin, margin)
  pen.line_cap = :round
  pen.line_join = :round
}

// When the browser's graphics restart, every canvas comes back wiped, and its pen forgets its
// scale. This paints one now and after each restart, so `paint_it` has to begin with `reset`.
pub fn now_and_after_restarts(canvas: HTMLCanvasElement, paint_it: fn()) {
  loop {
    await paint_it()
    _ = await canvas.next_contextrestored()
  }
}

// The bare card, with a few fibers in it.
pub fn stock(pen: Pen, chosen: Stock) {
  pen.fill_style = chosen.color
  pen.fill_rect(-1, -1, card_width + 2, card_height + 2)

  var rng = random.new(7)
  pen.line_width = 0.7
  for color in ["rgb(255 255 255 / 0.09)", "rgb(70 45 10 / 0.045)"] {
    pen.stroke_style = color
    pen.begin_path()
    for _ in 0..1500 {
      (x, y) = (rng.below(card_width), rng.below(card_height))
      pen.move_to(x, y)
      pen.line_to(x + rng.between(-5, 5), y + rng.between(-5, 5))
    }

    pen.stroke()
  }
}

// Paints marks in turn, and keeps glue to where it reached the card. Setting that limit is slow
// under an intricate stencil, so neighbors that have the same one share it.
fn each_mark(pen: Pen, marks: [Frozen<Mark>], paint_mark: fn(Mark)) {
  for run in marks.chunks_by(mark => reach_of(mark.value)) {
    match reach_of(run[0].value) {
      some(region) => only_within(pen, region.value, () => {
        for mark in run { paint_mark(mark.value) }
      })
      none => for mark in run { paint_mark(mark.value) }
    }
  }
}

fn reach_of(mark: Mark) -> Frozen<Region>? {
  if mark is :glue(laid) { laid.within } else { none }
}

// Marks as they will look for good, once all the glue has dried clear. A coat is too thin to stain,
// so no number of them dulls the dots or the card.
pub fn lasting(pen: Pen, marks: [Frozen<Mark>]) {
  each_mark(pen, marks, mark => match mark {
    :glue(laid) => if laid.spread is :line(_) { fill_glue(pen, laid, "rgb(190 170 130 / 0.11)") }
    :dot(dot, _) => {
      (center, radius) = (Vector.of(dot.disc.center), F64(dot.disc.radius))
      fill_oval(pen, center + Vector { x: 0.3, y: 0.6 }, radius + 0.2, "rgb(30 15 10 / 0.3)")
      fill_oval(pen, center, radius, shade_of(dot))
    }
  })
}

// A loose dot is a little curled, and stands off the card.
pub fn loose(pen: Pen, dot: Dot) {
  (center, radius) = (Vector.of(dot.disc.center), F64(dot.disc.radius))
  turn = F64(quirk(dot))
  fill_oval(
    pen,
    center + Vector { x: 1.0, y: 1.8 },
    radius,
    "rgb(30 15 10 / 0.2)",
    squash: 0.88,
    turn: turn,
  )
  fill_oval(pen, center, radius, shade_of(dot), squash: 0.88, turn: turn)
}

// A dot looks larger the higher it is, and thinner as it turns edge on.
pub fn moving(pen: Pen, dot: Dot, pose: Pose) {
  radius = F64(dot.disc.radius) * (1.0 + 1.3 * pose.height)
  squash = max(pose.spin.cos().abs(), 0.12)
  turn = F64(quirk(dot)) + 0.3 * pose.spin
  pen.global_alpha = pose.opacity
  if pose.height > 0.0 {
    shadow = pose.place + Vector { x: 22.0, y: 44.0 } * pose.height
    fill_oval(pen, shadow, radius, "rgb(30 15 10 / 0.07)", squash: squash, turn: turn)
  }

  fill_oval(pen, pose.place, radius, shade_of(dot), squash: squash, turn: turn)
}

// No two scraps of a paper are quite the same shade, and foil varies the most.
fn shade_of(dot: Dot) -> Text {
  contrast = if dot.paper == :gold { 4 } else { 2 }
  dot.paper.shade((quirk(dot) % 7 - 3) * contrast)
}

// A number that looks random, but is always the same for a dot that's at the same place.
fn quirk(dot: Dot) -> Int {
  (x, y) = (dot.disc.center.x, dot.disc.center.y)
  (x * 73 + y * 151 + x * y).abs() % 101
}

// A disc as it's seen from above. `squash` is less than 1 if it's tilted about an axis at `turn`.
fn fill_oval(
  pen: Pen,
  center: Vector,
  radius: F64,
  color: Str,
  squash: F64 = 1.0,
  turn: F64 = 0.0,
) {
  pen.fill_style = color
  pen.begin_path()
  pen.ellipse(center.x, center.y, radius, radius * squash, turn, 0, tau)
  pen.fill()
}

// The picture of wet glue. As on the card, each mark hides whatever is under it, so the tint that's
// left is just the glue that can still catch a dot.
pub fn wetness(pen: Pen, marks: [Frozen<Mark>], throws: Size) {
  each_mark(pen, marks, mark => {
    pen.global_composite_operation = :destination_out
    match mark {
      :glue(laid) => fill_glue(pen, laid, "black")
      :dot(dot, _) => fill_oval(pen, Vector.of(dot.disc.center), F64(dot.disc.radius), "black")
    }

    pen.global_composite_operation = :source_over
    throws_left = mark.throws_left(throws)
    if mark is :glue(laid) and throws_left > 0 { wet_glue(pen, laid, throws_left) }
  })
}

fn fill_glue(pen: Pen, laid: LaidGlue, color: Str) {
  match laid.spread {
    :line(line) => stroke_beads(pen, line.beads, F64(2 * line.radius), color)
    :coat => fill_card(pen, color)
  }
}

fn only_within(pen: Pen, region: Region, paint_it: fn()) {
  pen.save()
  pen.clip(Path2D(tracing.area(region)))
  paint_it()
  pen.restore()
}

// This runs over the card's edges, since a canvas's size is rounded to whole pixels.
fn fill_card(pen: Pen, color: Str) {
  pen.fill_style = color
  pen.fill_rect(-1, -1, card_width + 3, card_height + 3)
}

// Glue grows paler as it dries. A coat is an even film, through which the picture still shows.
fn wet_glue(pen: Pen, laid: LaidGlue, throws_left: Int) {
  (hue, pallor) = (laid.glue.hue, 12 - 12 * throws_left / laid.glue.wet_throws)
  match laid.spread {
    :line(line) => wet_line(pen, line, hue, pallor)
    :coat => fill_card(pen, "hsl({hue} 95% {66 + pallor}% / 0.8)")
  }
}

// A glossy bead.
fn wet_line(pen: Pen, line: Line, hue: Int, pallor: Int) {
  width = F64(2 * line.radius)
  stroke_beads(pen, line.beads, width, "hsl({hue} 78% {54 + pallor}%)")
  stroke_beads(pen, line.beads, width * 0.9 - 1.5, "hsl({hue} 95% {70 + pallor}%)")

  pen.save()
  pen.translate(-width * 0.13, -width * 0.17)
  stroke_beads(pen, line.beads, width * 0.36, "rgb(255 255 255 / 0.3)")
  stroke_beads(pen, line.beads, 0.8 + width * 0.07, "rgb(255 255 255 / 0.85)")
  pen.restore()
}

fn stroke_beads(pen: Pen, beads: [Point], width: F64, color: Str) {
  places = smoothed(beads)
  last = places.last() else return
  pen.begin_path()
  for place in places { pen.line_to(place.x, place.y) }

  // Some browsers draw nothing for a line with no length, so a lone bead is given a little.
  pen.line_to(last.x + 0.01, last.y)
  pen.line_width = width
  pen.stroke_style = color
  pen.stroke()
}

// Stencils are ruled tracing paper. Where they overlap it's painted only once, so that the card
// shows through twelve as it does through one, but each has its own cut edge.
pub fn stencils(pen: Pen, cover: Cover) {
  if cover.stencils.is_empty() { return }
  only_within(pen, cover.covered.value, () => {
    fill_card(pen, "rgb(228 228 234 / 0.55)")
    pen.begin_path()
    for x in 0..card_width + card_height by 14 {
      pen.move_to(x, 0)
      pen.line_to(x - card_height, card_height)
    }

    pen.line_width = 1.5
    pen.stroke_style = "rgb(70 65 90 / 0.2)"
    pen.stroke()
  })

  for stencil in cover.stencils {
    edges = Path2D(tracing.edges(stencil.covered.value))
    for (width, color) in [(5.0, "rgb(255 255 255 / 0.6)"), (1.8, "rgb(75 70 95)")] {
      pen.line_width = width
      pen.stroke_style = color
      pen.stroke(edges)
    }
  }
}
