// Keeps the card's canvases up to date, by painting only what's new since the last time.
import browser
import ./card { Card }
import ./materials { Stock }
import ./paint { Pen }

// All that a canvas's painting depends on, apart from the items that are added to its list.
data Look { scale: F64, edition: Int, variant: Int }

// A canvas, and how many of its list's items are on it.
type Sheet { canvas: HTMLCanvasElement, look: Look? = none, painted: Int = 0 }

// Brings a sheet up to `items`. If its look has changed, it's wiped and they're all painted again.
fn Sheet.update<T>(edit self, look: Look, items: [T], paint_item: fn(Pen, T)) {
  if @look != look {
    paint.reset(@canvas, look.scale)
    @look = look
    @painted = 0
  }

  pen = paint.pen_of(@canvas)
  for item in items[@painted..] { paint_item(pen, item) }
  @painted = items.size
}

pub type Easel { stock: Sheet, picture: Sheet, glue: Sheet, loose: Sheet }

pub fn Easel.new() -> Easel {
  Easel {
    stock: sheet("stock"),
    picture: sheet("picture"),
    glue: sheet("glue"),
    loose: sheet("loose"),
  }
}

fn sheet(id: Str) -> Sheet {
  canvas = document.get_element_by_id(id)?.as<HTMLCanvasElement>()
  Sheet { canvas: canvas else panic("the stage draws every canvas that the easel paints") }
}

pub fn Easel.show(edit self, card: Card, stock: Stock, scale: F64, edition: Int, sheddings: Int) {
  @stock.update(Look { scale, edition: 0, variant: Int(stock) }, [stock], paint.stock)
  @picture.update(
    Look { scale, edition, variant: 0 },
    card.marks,
    (pen, mark) => paint.lasting(pen, mark.value),
  )
  @glue.update(
    Look { scale, edition, variant: card.throws },
    card.marks,
    (pen, mark) => paint.wetness(pen, mark.value, card.throws),
  )
  @loose.update(
    Look { scale, edition, variant: sheddings },
    card.loose,
    (pen, dot) => paint.loose(pen, dot.value),
  )
}
