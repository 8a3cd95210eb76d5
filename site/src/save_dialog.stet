// The Save dialog. It shows the finished picture, with the glue dry and the loose dots gone, and
// downloads its file.
import browser
import icons { Icon }
import ./modal { Modal }
import ./paint
import ./studio

// This makes the file 2100 by 1500 pixels, which prints at 300 to the inch.
const print_scale = 2.0

// Shows the card as it is now, whatever another tab does to it later.
fn show_finished(canvas: HTMLCanvasElement) {
  (stock, marks) = (studio.stock, studio.project.draft.card.marks)
  await paint.now_and_after_restarts(canvas, () => {
    paint.reset(canvas, print_scale)
    pen = paint.pen_of(canvas)
    paint.stock(pen, stock)
    paint.lasting(pen, marks)
  })
}

// A canvas can be wiped before the page is told so, and only its file shows that for sure. The card
// is opaque, and a wiped canvas is transparent.
fn has_picture(png: Blob) -> Bool {
  bitmap = await window.create_image_bitmap(png) catch _ { return false }
  pen = paint.pen_of(document.create_element("canvas"))
  pen.draw_image(bitmap, 0, 0, 1, 1)
  bitmap.close()
  pen.get_image_data(0, 0, 1, 1).data.list()[3] > 0
}

// Returns false if the browser couldn't make the file.
fn download() -> Bool {
  claim result == (Files.download.calls.size == 1)
  claim before Files.download(_) { last has_picture returned true }

  canvas = document.element("canvas#keepsake")
  png = await canvas.blob("image/png") else return false
  if not await has_picture(png) { return false }
  Files.download(File([png], "confetti-card.png", type: "image/png"))
  true
}

pub view SaveDialog(on.close) {
  var notice = "It's sized for a print of 7 by 5 inches."

  <Modal class="save" aria-label="Your card" on.close={on.close()}>
    <h2>"Your card"</h2>
    <p class="muted">"This is how it looks with the glue dry and the loose dots gone."</p>
    <canvas
      id="keepsake"
      role="img"
      aria-label="The finished card"
      on.mount={await show_finished(element)}
    ></canvas>
    <footer>
      <p class="muted" role="status">{@notice}</p>
      <button on.click={on.close()}>"Back to the table"</button>
      <button
        class="primary"
        autofocus
        on.click={
          @notice = if await download() {
            "Downloaded as confetti-card.png."
          } else {
            "This browser couldn't make the file."
          }
        }
      >
        <Icon name={icons.download}/>"Download"
      </button>
    </footer>
  </Modal>
}
