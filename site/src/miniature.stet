// The small picture that an earlier card is listed by.
import browser
import codec
import ./card { Card }
import ./geometry { card_height, card_width }
import ./marks { from_first_wet }
import ./materials { Stock }
import ./paint

const scale = 1.0 / 3.0

// A picture of the card as it lies on the table. It's empty if the browser couldn't make one, since
// that's no reason to lose the card. A browser that has no WebP makes a PNG.
pub fn of(card: Card, stock: Stock) -> List<u8> {
  address = painting_of(card, stock).to_data_url("image/webp").as_text() else return []
  codec.from_base64(address.cut(',').1 else "") else []
}

fn painting_of(card: Card, stock: Stock) -> HTMLCanvasElement {
  glue = new_canvas()
  paint.wetness(paint.pen_of(glue), from_first_wet(card.marks, card.throws), card.throws)

  canvas = new_canvas()
  pen = paint.pen_of(canvas)
  paint.stock(pen, stock)
  paint.lasting(pen, card.marks)
  pen.draw_image(glue, 0, 0, card_width, card_height)
  paint.stencils(pen, card.cover)
  for dot in card.loose { paint.loose(pen, dot.value) }
  canvas
}

fn new_canvas() -> HTMLCanvasElement {
  canvas = document.create_element("canvas")
  paint.reset(canvas, scale)
  canvas
}

// Leaves the canvas bare if the picture is missing or damaged.
pub fn show(canvas: HTMLCanvasElement, picture: [u8]) {
  bitmap = await window.create_image_bitmap(Blob([Uint8Array(picture)])) catch _ { return }
  paint.reset(canvas, scale)
  paint.pen_of(canvas).draw_image(bitmap, 0, 0, card_width, card_height)
  bitmap.close()
}
