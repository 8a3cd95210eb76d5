// Moves as SVG, for showing one that hasn't been made yet.
import math { tau }
import ./geometry { Drag, Point }
import ./handful { Handful }
import ./piping { Piping }
import ./project { Move }
import ./stencil { LaidStencil, Stencil }
import ./tracing
import ./vector { Vector }

// `latest` is the stencil that a slide would move.
pub view MovePreview(move: Move, latest: LaidStencil? = none) {
  match move {
    :glue(piping) => <GluePreview piping={piping}/>
    :throw(handful) => <Aim handful={handful}/>
    :lay(stencil) => <StencilPreview stencil={stencil}/>
    :slide(drag) => <SlidePreview drag={drag} latest={latest}/>
    :tip | :coat(_) | :lift => {}
  }
}

view GluePreview(piping: Piping) {
  <g
    class="glue-preview"
    stroke="hsl({piping.glue.hue} 90% 66%)"
    stroke-width={2 * piping.nozzle.radius}
  >
    for i, path in piping.paths key i { <path d={outline(path)}/> }
  </g>
}

// Just the places that would be covered. A loop is seen as a line before it has gone round
// anything.
view StencilPreview(stencil: Stencil) {
  covered = stencil.laid().covered.value

  <g class="stencil-preview">
    // A Window with no shape would cover everything, but won't be laid.
    if not covered.is_empty() and not covered.inverse().is_empty() {
      <path class="paper" d={tracing.area(covered)}/>
    }
    <path
      class="cut"
      d={if stencil.shape is :lasso(path) { outline(path) } else { tracing.edges(covered) }}
    />
  </g>
}

// Where the stencil would go, if it can, and the drag. The ring at its end is the keyboard's aim.
view SlidePreview(drag: Drag, latest: LaidStencil?) {
  <g class="stencil-preview">
    if latest?.slid(drag) is some(slid) and not slid.shape.misses_the_card() {
      <path class="paper" d={tracing.area(slid.covered.value)}/>
      <path class="cut" d={tracing.edges(slid.covered.value)}/>
    }
    <path class="drag" d={outline([drag.from, drag.to])}/>
    <circle class="grip" cx={drag.to.x} cy={drag.to.y} r="9"/>
  </g>
}

// Where most of a handful will come down.
view Aim(handful: Handful) {
  <g class="aim">
    <path class="area" d={capsule(handful.from, handful.to, handful.amount.spread)}/>
    <path
      class="sweep"
      d={outline([handful.from, handful.to])}
      stroke="{handful.papers[0].color()}"
    />
  </g>
}

// The edge of all that's within `radius` of a straight line, in SVG's notation.
fn capsule(from: Point, to: Point, radius: F64) -> Text {
  (start, end) = (Vector.of(from), Vector.of(to))
  side = Vector.polar((end - start).angle() + tau / 4.0, radius)
  (a, b, c, d) = (start + side, start - side, end - side, end + side)
  arc = "A{radius} {radius} 0 0 1"
  "M{a.x} {a.y}{arc} {b.x} {b.y}L{c.x} {c.y}{arc} {d.x} {d.y}Z"
}

// A path in SVG's notation. It begins with a step of no length, so that a lone point shows too.
fn outline(path: [Point]) -> Text {
  first = path.first() else return ""
  "M{first.x} {first.y}" + path.map(point => "L{point.x} {point.y}").join("")
}
