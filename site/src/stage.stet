// The card on the table. It's a stack of canvases, under a drawing that follows the hand.
import browser
import math { tau }
import ./easel { Easel }
import ./geometry { Point, card_height, card_width }
import ./hand
import ./handful { Handful }
import ./piping { Piping }
import ./studio
import ./vector { Vector }

// How many of the screen's own pixels there are to a unit of the card.
var scale = 1.0

fn follow_size(element: HTMLElement) {
  ResizeObserver(_ => {
    pixels = F64(element.client_width) * window.device_pixel_ratio
    @scale = (pixels / F64(card_width)).clamp(0.25, 3.0)
  }).observe(element)
}

// The canvases are painted only when there's something new to show.
fn keep_painted() {
  var easel = Easel()
  loop {
    easel.show(studio.scene, studio.stock, @scale)
    shown = @showing
    await until @showing != shown
  }
}

live showing = (studio.scene.changes, studio.stock, @scale)

fn point_of(event: PointerEvent) -> Point {
  (Vector { x: event.x, y: event.y } * (F64(card_width) / event.width)).rounded()
}

pub view Stage() {
  <div class="stage" on.mount={follow_size(element)}>
    <div
      class="sheets"
      class.tipped={studio.scene.air.is_tipping()}
      on.mount={await keep_painted()}
    >
      <canvas id="stock"></canvas>
      <canvas id="picture"></canvas>
      <canvas id="glue"></canvas>
      <canvas id="loose"></canvas>
      <canvas id="air"></canvas>
    </div>
    <svg
      id="card"
      viewBox="0 0 {card_width} {card_height}"
      role="application"
      aria-label="The card"
      on.pointerdown={if event.button == 0 { hand.press(event.id, point_of(event)) }}
      on.pointermove={hand.move_to(event.id, point_of(event))}
      on.pointerup={hand.release(event.id)}
      on.pointercancel={hand.cancel()}
      on.pointerleave={hand.leave()}
    >
      match hand.preview {
        some(:glue(piping)) => <GluePreview piping={piping}/>
        some(:throw(handful)) => <Aim handful={handful}/>
        else => {}
      }
    </svg>
  </div>
}

view GluePreview(piping: Piping) {
  <g
    class="glue-preview"
    class.pressing={hand.is_pressing}
    stroke="hsl({piping.glue.hue} 90% 66%)"
    stroke-width={2 * piping.nozzle.radius}
  >
    for i, path in piping.paths key i { <path d={outline(path)}/> }
  </g>
}

// Where most of a handful will come down.
view Aim(handful: Handful) {
  paper = handful.papers[0]

  <g class="aim">
    <path class="area" d={capsule(handful.from, handful.to, handful.amount.spread)}/>
    <path
      class="sweep"
      d={outline([handful.from, handful.to])}
      stroke="hsl({paper.hue} {paper.saturation}% {paper.lightness}%)"
    />
  </g>
}

// The edge of all that's within `radius` of a straight line, in SVG's notation.
fn capsule(from: Point, to: Point, radius: F64) -> Text {
  (start, end) = (Vector.of(from), Vector.of(to))
  side = Vector.polar((end - start).angle() + tau / 4.0, radius)
  (a, b, c, d) = (start + side, start - side, end - side, end + side)
  arc = "A{radius} {radius} 0 0 1"
  "M{a.x} {a.y}{arc} {b.x} {b.y}L{c.x} {c.y}{arc} {d.x} {d.y}Z"
}

// A path in SVG's notation. It begins with a step of no length, so that a lone point shows too.
fn outline(path: [Point]) -> Text {
  first = path.first() else return ""
  "M{first.x} {first.y}" + path.map(point => "L{point.x} {point.y}").join("")
}
