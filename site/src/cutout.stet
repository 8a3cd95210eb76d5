// All the places of a shape, whether they're on the card or off it.
import ./geometry { Drag, card_height, card_width }
import ./region { Region, Span, spans_have }

// The first row is at `top`, and each span is `left` further along than it says. So a cutout can be
// moved without touching its rows, which every version that Undo keeps can share.
pub data Cutout { left: Int = 0, top: Int = 0, rows: Frozen<List<List<Span>>> }

pub spec fn Cutout.has(self, x: Int, y: Int) -> Bool {
  0 <= y - @top < @rows.size and spans_have(@rows.value[y - @top], x - @left)
}

pub fn Cutout.shifted(self, drag: Drag) -> Cutout {
  claim every x: Int {
    every y: Int {
      result.has(x + drag.to.x, y + drag.to.y) == @has(x + drag.from.x, y + drag.from.y)
    }
  }

  Cutout { ..self, left: @left + drag.across(), top: @top + drag.down() }
}

pub fn Cutout.on_card(self) -> Region {
  claim every y in 0..card_height {
    every x in 0..card_width { result.has(x, y) == @has(x, y) }
  }

  Region {
    rows: List.filled_by(card_height, y => {
      row = @rows.value.get(y - @top) else return []
      row.map(span => Span { from: span.from + @left, to: span.to + @left })
    }),
  }
}

pub fn Cutout.misses_the_card(self) -> Bool {
  claim result == every y in 0..card_height {
    every x in 0..card_width { not @has(x, y) }
  }

  @on_card().is_empty()
}
