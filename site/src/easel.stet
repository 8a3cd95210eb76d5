// Keeps the card's canvases up to date, by painting only what's new since the last time.
import browser
import ./air { Air }
import ./marks { from_first_wet }
import ./materials { Stock }
import ./paint { Pen }
import ./scene { Scene }

// The canvas for moving dots reaches this many units past each edge of the card. stage.css agrees.
const air_margin = 210

// All that a canvas's painting depends on, apart from the items that are added to its list.
data Look { scale: F64, edition: Int, variant: Int }

// A canvas, and how many of its list's items are on it.
type Sheet { canvas: HTMLCanvasElement, look: Look? = none, painted: Int = 0 }

// Brings a sheet up to `items`. If its look has changed, it's wiped and they're all painted again.
fn Sheet.update<T>(edit self, look: Look, items: [T], paint_items: fn(Pen, [T])) {
  if @look != look {
    paint.reset(@canvas, look.scale)
    @look = look
    @painted = 0
  }

  if @painted < items.size { paint_items(paint.pen_of(@canvas), items[@painted..]) }
  @painted = items.size
}

fn Sheet.forget(edit self, id: Str) {
  if @canvas.id == id { @look = none }
}

pub type Easel {
  stock: Sheet,
  picture: Sheet,
  glue: Sheet,
  stencils: Sheet,
  loose: Sheet,
  air: HTMLCanvasElement,
}

pub fn Easel.new() -> Easel {
  Easel {
    stock: Sheet { canvas: document.element("canvas#stock") },
    picture: Sheet { canvas: document.element("canvas#picture") },
    glue: Sheet { canvas: document.element("canvas#glue") },
    stencils: Sheet { canvas: document.element("canvas#stencils") },
    loose: Sheet { canvas: document.element("canvas#loose") },
    air: document.element("canvas#air"),
  }
}

// Call this when the browser has wiped a canvas. The next `show` then paints it afresh.
pub fn Easel.forget(edit self, id: Str) {
  @stock.forget(id)
  @picture.forget(id)
  @glue.forget(id)
  @stencils.forget(id)
  @loose.forget(id)
}

pub fn Easel.show(edit self, scene: Scene, stock: Stock, scale: F64) {
  settled = scene.settled()
  marks = scene.card.marks[..settled.marks]
  look = Look { scale, edition: scene.edition, variant: 0 }

  @stock.update(
    Look { scale, edition: 0, variant: Int(stock) },
    [stock],
    (pen, _) => paint.stock(pen, stock),
  )
  @picture.update(look, marks, paint.lasting)
  @glue.update(
    Look { ..look, variant: settled.throws },
    from_first_wet(marks, settled.throws),
    (pen, fresh) => paint.wetness(pen, fresh, settled.throws),
  )
  @stencils.update(
    Look { ..look, variant: scene.coverings },
    scene.card.cover.stencils,
    (pen, _) => paint.stencils(pen, scene.card.cover),
  )
  @loose.update(
    Look { ..look, variant: scene.sheddings },
    scene.card.loose[..settled.loose],
    (pen, dots) => {
      for dot in dots { paint.loose(pen, dot.value) }
    },
  )
  @show_air(scene.air, scale)
}

// This is painted on every frame, and nothing on it holds still, so it makes do with fewer pixels.
fn Easel.show_air(self, air: Air, scale: F64) {
  paint.reset(@air, min(scale, 1.25), margin: air_margin)
  pen = paint.pen_of(@air)
  for fall in air.falls {
    if fall.pose(air.now) is some(pose) { paint.moving(pen, fall.dot, pose) }
  }

  for flight in air.flights {
    if flight.pose(air.now) is some(pose) { paint.moving(pen, flight.dot, pose) }
  }
}
