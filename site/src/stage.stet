// The card on the table. It's a stack of canvases, under a drawing that follows the hand.
import browser
import ./easel { Easel }
import ./geometry { Point, card_height, card_width }
import ./hand
import ./playback
import ./presses
import ./preview { MovePreview }
import ./studio
import ./vector { Vector }

// How many of the screen's own pixels there are to a unit of the card, once it's been measured.
var scale: F64? = none

fn follow_size(element: HTMLElement) {
  ResizeObserver(_ => {
    pixels = F64(element.client_width) * window.device_pixel_ratio
    @scale = (pixels / F64(card_width)).clamp(0.25, 3.0)
  }).observe(element)
}

// The ids of the canvases that a restart of the browser's graphics has wiped. They come back one by
// one, and painting them all each time would take seconds on a large card.
var wiped = List<Text>()

// The canvases are painted only when there's something new to show.
fn keep_painted(sheets: HTMLElement) {
  sheets.on_contextrestored(event => @wiped.push(event.target_element?.id else ""), capture: true)

  var easel = Easel()
  loop {
    while @wiped.pop() is some(id) { easel.forget(id) }
    if @scale is some(scale) { easel.show(playback.scene, studio.stock, scale) }
    shown = @showing
    await until @showing != shown or not @wiped.is_empty()
  }
}

live showing = (playback.scene.changes, studio.stock, @scale)

fn point_of(event: PointerEvent) -> Point {
  (Vector { x: event.x, y: event.y } * (F64(card_width) / event.width)).rounded()
}

var was_last_by_pointer = false

task tell_pointers_from_keys {
  window.on_pointerup(_ => @was_last_by_pointer = true, capture: true)
  window.on_keydown(_ => @was_last_by_pointer = false, capture: true)
  await until false
}

// The browser also shows a focus that comes back from a dialog, if a key opened it and a click
// closed it.
fn is_focused_by_key() -> Bool {
  not @was_last_by_pointer and document.query_selector("#card:focus-visible") is not none
}

pub view Stage() {
  <div class="stage" on.mount={follow_size(element)}>
    <div
      class="sheets"
      class.tipped={playback.scene.air.is_tipping()}
      on.mount={await keep_painted(element)}
    >
      <canvas id="stock"></canvas>
      <canvas id="picture"></canvas>
      <canvas id="glue"></canvas>
      <canvas id="stencils"></canvas>
      <canvas id="loose"></canvas>
      <canvas id="air"></canvas>
    </div>
    <svg
      id="card"
      viewBox="0 0 {card_width} {card_height}"
      role="application"
      aria-label="The card"
      aria-description="Aim with the arrow keys, and Shift for fine steps. Press Space to click, or hold it to drag."
      tabindex="0"
      on.pointerdown={
        if event.button == 0 and not presses.is_stray(event) {
          hand.press(event.id, point_of(event))
        }
      }
      on.pointermove={hand.move_to(event.id, point_of(event))}
      on.pointerup={hand.release(event.id, point_of(event))}
      on.pointercancel={hand.lose(event.id)}
      on.pointerleave={hand.leave()}
      on.keydown={if not presses.is_stray_key(event) { hand.key_down(event) }}
      on.keyup={hand.key_up(event)}
      on.focus={hand.gain_focus(is_focused_by_key())}
      on.blur={hand.lose_focus()}
    >
      if not playback.is_replaying and hand.preview is some(move) {
        <g opacity={if hand.is_pressing { 0.9 } else { 0.6 }}>
          <MovePreview move={move} latest={studio.project.draft.card.cover.stencils.last()}/>
        </g>
      }
    </svg>
  </div>
}
