// What's in someone's hand, and the move that a gesture makes with it.
import ./figure { Figure }
import ./geometry { Drag, Point }
import ./handful { Handful, Papers }
import ./materials { Amount, Glue, Nozzle, Paper }
import ./piping { Piping }
import ./project { Move }
import ./stencil { Cut, Stencil }

pub type Tool = bottle | confetti | stencil | slide

pub data Kit {
  tool: Tool = :confetti,
  glue: Glue = :slow,
  nozzle: Nozzle = :round,
  figure: Figure = :freehand,
  words: Text = "Hello",
  amount: Amount = :handful,
  papers: Papers = [:cherry],
  is_mixing: Bool = false,
  cut: Cut = :window,
  stencil_figure: Figure = :heart,
  stencil_words: Text = "Hello",
}

// While mixing, a paper goes into the mix or comes out of it, but the last one stays.
pub fn Kit.choose_paper(edit self, paper: Paper) {
  others = @papers.filter(other => other != paper)
  if not @is_mixing {
    @papers = [paper]
  } else if not @papers.has(paper) {
    @papers = others + [paper]
  } else if not others.is_empty() {
    @papers = others
  }
}

// When mixing ends, the paper that was chosen last is kept.
pub fn Kit.set_mixing(edit self, is_mixing: Bool) {
  @is_mixing = is_mixing
  if not is_mixing { @papers = [@papers[@papers.size - 1]] }
}

// `path` is everywhere that the pointer went while it was down.
pub fn Kit.move_along(self, path: [Point], seed: u32) -> Move? {
  claim match result {
    some(:glue(piping)) => @tool == :bottle
      and piping.glue == @glue
      and piping.nozzle == @nozzle
      and (@figure != :freehand or (piping.paths.size == 1 and piping.paths[0] == path))
    some(:throw(handful)) => @tool == :confetti
      and handful.amount == @amount
      and handful.papers == @papers
      and handful.from == path.first()
      and handful.to == path.last()
    some(:lay(stencil)) => @tool == :stencil and stencil.cut == @cut
    some(:slide(drag)) => @tool == :slide and drag.from == path.first() and drag.to == path.last()
    some(:tip | :coat(_) | :lift) => false
    none => path.is_empty() or (@tool == :bottle and @figure != :freehand)
  }

  (from, to) = (try path.first(), try path.last())
  match @tool {
    :bottle => {
      paths = @figure.paths(path, @words)
      if paths.is_empty() { return none }
      :glue(Piping { glue: @glue, nozzle: @nozzle, paths })
    }
    :confetti => :throw(Handful { from, to, amount: @amount, papers: @papers, seed })
    :stencil => :lay(Stencil { cut: @cut, shape: @stencil_figure.shape(path, @stencil_words) })
    :slide => :slide(Drag { from, to })
  }
}
