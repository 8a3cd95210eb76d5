// What's in someone's hand, and the move that a gesture makes with it.
import ./figure { Figure }
import ./geometry { Drag, Point }
import ./handful { Handful, Papers }
import ./lettering
import ./materials { Amount, Glue, Nozzle, Paper }
import ./piping { Piping }
import ./project { Move }
import ./stencil { Cut, Shape, Stencil }

pub type Tool = bottle | confetti | stencil | slide

// What a gesture draws or cuts. The words are kept while another figure is chosen.
pub data Motif { figure: Figure, words: Text = "Hello" }

fn Motif.paths(self, path: [Point]) -> List<List<Point>> { @figure.paths(path, @words) }
fn Motif.shape(self, path: [Point]) -> Shape { @figure.shape(path, @words) }

pub fn Motif.has_no_letters(self) -> Bool {
  @figure == :words and lettering.write(@words).outline.is_empty()
}

// The shelves that each have a motif of their own.
pub table Shelf | tool: Tool {
  glue          | :bottle
  stencils      | :stencil
}

pub data Kit {
  tool: Tool = :confetti,
  glue: Glue = :slow,
  nozzle: Nozzle = :round,
  glue_motif: Motif = Motif { figure: :freehand },
  amount: Amount = :handful,
  papers: Papers = [:cherry],
  is_mixing: Bool = false,
  cut: Cut = :window,
  stencil_motif: Motif = Motif { figure: :heart },
}

pub fn Kit.motif(self, shelf: Shelf) -> edit Motif {
  match shelf {
    :glue => @glue_motif
    :stencils => @stencil_motif
  }
}

// While mixing, a paper goes into the mix or comes out of it, but the last one stays.
pub fn Kit.choose_paper(edit self, paper: Paper) {
  others = @papers.filter(other => other != paper)
  if not @is_mixing {
    @papers = [paper]
  } else if not @papers.has(paper) {
    @papers = others + [paper]
  } else if not others.is_empty() {
    @papers = others
  }
}

// When mixing ends, the paper that was chosen last is kept.
pub fn Kit.set_mixing(edit self, is_mixing: Bool) {
  @is_mixing = is_mixing
  if not is_mixing { @papers = [@papers[@papers.size - 1]] }
}

// `path` is everywhere that the pointer went while it was down.
pub fn Kit.move_along(self, path: [Point], seed: u32) -> Move? {
  claim match result {
    some(:glue(piping)) => @tool == :bottle
      and piping.glue == @glue
      and piping.nozzle == @nozzle
      and (@glue_motif.figure != :freehand or (piping.paths.size == 1 and piping.paths[0] == path))
    some(:throw(handful)) => @tool == :confetti
      and handful.amount == @amount
      and handful.papers == @papers
      and handful.from == path.first()
      and handful.to == path.last()
    some(:lay(stencil)) => @tool == :stencil and stencil.cut == @cut
    some(:slide(drag)) => @tool == :slide and drag.from == path.first() and drag.to == path.last()
    some(:tip | :coat(_) | :lift) => false
    none => path.is_empty() or (@tool == :bottle and @glue_motif.figure != :freehand)
  }

  (from, to) = (try path.first(), try path.last())
  match @tool {
    :bottle => {
      paths = @glue_motif.paths(path)
      if paths.is_empty() { return none }
      :glue(Piping { glue: @glue, nozzle: @nozzle, paths })
    }
    :confetti => :throw(Handful { from, to, amount: @amount, papers: @papers, seed })
    :stencil => :lay(Stencil { cut: @cut, shape: @stencil_motif.shape(path) })
    :slide => :slide(Drag { from, to })
  }
}
