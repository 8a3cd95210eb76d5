// A card together with the moves that made it, and the way back through them.
import json { Json }
import extra/undo { History }
import ./card { Card, Landing, Toss }
import ./cover { most_stencils }
import ./geometry { Drag }
import ./handful { Handful }
import ./marks { Dot, Line, Mark, touches_wet_glue }
import ./materials { Glue }
import ./piping { Piping }
import ./stencil { LaidStencil, Stencil }
import ./timeline { Timeline, proved_undos, steps_are_kept }

pub type Move = glue(Piping) | throw(Handful) | tip | coat(Glue) | lay(Stencil) | lift | slide(Drag)
pub Move is Json

// What a move set in motion. It's all decided by the time that anything is shown.
pub type Motion = landed(tosses: List<Toss>, landings: List<Landing>) | shed(List<Frozen<Dot>>)

// The plain statement of all that a move does to a card, and of what it sets in motion.
pub spec fn Move.turns(self, before: Card, after: Card, motion: Motion) -> Bool {
  stencils = before.cover.stencils
  match self {
    :glue(piping) => {
      radius = piping.nozzle.radius
      lines =
        piping.rows().map(beads => before.laid_now(piping.glue, :line(Line { radius, beads })))
      is_glued(lines, before, after, motion)
    }
    :coat(glue) => is_glued([before.laid_now(glue, :coat)], before, after, motion)
    :throw(handful) => {
      aftermath = before.aftermath(handful.tosses())
      after.marks == aftermath.marks
        and after.throws == before.throws + 1
        and after.loose == aftermath.loose
        and after.cover == before.cover
        and motion is :landed(tosses, landings)
        and tosses == handful.tosses()
        and landings == aftermath.landings
    }
    :tip => after.marks == before.marks
      and after.throws == before.throws
      and after.loose.is_empty()
      and after.cover == before.cover
      and motion is :shed(dots)
      and dots == before.loose
    :lay(stencil) if stencils.size < most_stencils => after.cover.stencils.last() is some(latest)
      and is_swept(latest, before, after, motion)
      and after.cover.stencils == stencils + [stencil.laid()]
    :lift if not stencils.is_empty() => after.cover.stencils == stencils[..stencils.size - 1]
      and is_swept(stencils[stencils.size - 1], before, after, motion)
    :slide(drag) if before.can_slide(drag) => after.cover.stencils
        == stencils[..stencils.size - 1] + [stencils[stencils.size - 1].slid(drag)]
      and after.marks == before.marks
      and after.throws == before.throws
      and after.loose == before.loose.filter_map(dot => before.leaves(drag, dot))
      and motion is :shed(dots)
      and dots == before.loose.filter(dot => before.leaves(drag, dot) is none)
    :lay(_) | :lift | :slide(_) => after == before and motion is :shed(dots) and dots.is_empty()
  }
}

// The card gains this glue, and loses just the loose dots that touch it.
spec fn is_glued(fresh: [Frozen<Mark>], before: Card, after: Card, motion: Motion) -> Bool {
  claim if result and motion is :shed(dots) and dots.is_empty() { after.loose == before.loose }

  after.marks == before.marks + fresh
    and after.throws == before.throws
    and after.cover == before.cover
    and after.loose
      == before.loose.filter(dot => not touches_wet_glue(fresh, after.throws, dot.disc))
    and motion is :shed(dots)
    and dots == before.loose.filter(dot => touches_wet_glue(fresh, after.throws, dot.disc))
}

// The card loses just the loose dots that touch this stencil, and its marks stay as they were.
spec fn is_swept(stencil: LaidStencil, before: Card, after: Card, motion: Motion) -> Bool {
  claim if result and motion is :shed(dots) and dots.is_empty() { after.loose == before.loose }

  after.marks == before.marks
    and after.throws == before.throws
    and after.loose == before.loose.filter(dot => not stencil.covered.meets(dot.disc))
    and motion is :shed(dots)
    and dots == before.loose.filter(dot => stencil.covered.meets(dot.disc))
}

pub fn Move.apply(self, edit card: Card) -> Motion {
  claim @turns(old card, card, result)
  claim if self is not :throw(_) { card.stuck_count() == old card.stuck_count() }
  claim card.marks.starts_with(old card.marks)
  claim card.throws == old card.throws + if self is :throw(_) { 1 } else { 0 }
  claim if self is :tip { card.loose.is_empty() and card.marks == old card.marks }

  // Laying, lifting or sliding never sticks, moves or removes a stuck dot, and never moves, adds or
  // dries any glue.
  claim if self is :lay(_) | :lift | :slide(_) {
    card.marks == old card.marks and card.throws == old card.throws
  }

  match self {
    :glue(piping) => :shed(card.draw(piping.glue, piping.nozzle.radius, piping.rows()))
    :throw(handful) => {
      tosses = handful.tosses()
      landings = card.throw(tosses)
      :landed(tosses, landings)
    }
    :tip => :shed(card.tip())
    :coat(glue) => :shed(card.coat(glue))

    // The page never records one of these that can't be made, but storage could hold anything.
    :lay(stencil) => :shed(if card.can_lay() { card.lay(stencil.laid()) } else { [] })
    :lift => :shed(if card.can_lift() { card.lift() } else { [] })
    :slide(drag) => :shed(if card.can_slide(drag) { card.slide(drag) } else { [] })
  }
}

// Only claims call this. They can't call `apply` itself, since it edits its card.
fn Move.applied_to(self, card: Card) -> Card {
  var after = card
  _ = @apply(edit after)
  after
}

// The card that these moves make of a blank one.
spec fn card_made_by(moves: [Frozen<Move>]) -> Card {
  last = moves.last() else return Card()
  last.value.applied_to(card_made_by(moves[..moves.size - 1]))
}

// Only the moves are saved, so they must make exactly this card. That holds for every draft,
// however far back in the history it is.
pub type Draft { pub readonly card: Card = Card(), pub readonly moves: List<Frozen<Move>> = [] }
  claim @card == card_made_by(@moves)

const most_undos = 500

pub type Project { pub readonly draft: Draft, history: History<Draft> }
  claim @history.max_steps == most_undos

// Makes a card by playing these moves, each of which can then be undone.
pub fn Project.new(moves: [Move]) -> Project {
  claim result.moves() == moves
  claim result.can_undo() == not moves.is_empty() and not result.can_redo()

  var project = Project { draft: Draft {}, history: History<Draft>.new(max_steps: most_undos) }
  for move in moves { _ = project.play(move) }
  project
}

pub fn Project.play(edit self, move: Move) -> Motion {
  claim move.turns(old @draft.card, @draft.card, result)
  claim @draft.card.marks.starts_with(old @draft.card.marks)
  claim @draft.card.throws == old @draft.card.throws + if move is :throw(_) { 1 } else { 0 }
  claim @moves() == old @moves() + [move]
  claim @can_undo() and @earlier(1) == old @draft and not @can_redo()
  claim identical(@timeline(), (old @timeline()).recorded(@draft))
  claim @keeps_the_steps_of(old self) by { steps_are_kept(old @timeline(), @draft) }

  @history.record(@draft)
  @draft.moves.push(Frozen.of(move))
  move.apply(edit @draft.card)
}

// Replaces the card with one that has been made already, which takes no time, however large it is.
// Undo brings the old card back.
pub fn Project.switch_to(edit self, take draft: Draft) {
  claim @draft == draft
  claim @can_undo() and @earlier(1) == old @draft and not @can_redo()
  claim identical(@timeline(), (old @timeline()).recorded(@draft))
  claim @keeps_the_steps_of(old self) by { steps_are_kept(old @timeline(), @draft) }

  @history.record(@draft)
  @draft = draft
}

// The same, for the card that these moves make.
fn Project.switch_to_card_of(edit self, moves: [Move]) {
  claim @moves() == moves
  claim @can_undo() and @earlier(1) == old @draft and not @can_redo()
  claim identical(@timeline(), (old @timeline()).recorded(@draft))
  claim @keeps_the_steps_of(old self)

  @switch_to(Project(moves).draft)
}

pub fn Project.moves(self) -> List<Move> { @draft.moves.map(move => move.value) }

// Becomes the card that another tab has saved. This tab may have the only copy of the card that it
// replaces, or of one that it replaced earlier, so each change is a step like any other.
pub fn Project.catch_up(edit self, moves: [Move]) {
  claim @moves() == moves
  claim if moves == old @moves() { identical(self, old self) }

  // Another tab's new card, which has at most three moves, never puts this one out of reach.
  claim if moves.size < proved_undos {
    @later() == old @draft or any undos in 0..=proved_undos { @earlier(undos) == old @draft }
  }

  // If the other tab has made a move, Undo takes back just its last, and Redo can't overwrite it.
  claim if not (old @moves()).starts_with(moves) {
    not @can_redo() and @can_undo() and @earlier(1).moves == @draft.moves[..moves.size - 1]
  }

  // If it has only taken moves away, one press brings them back.
  claim if (old @moves()).starts_with(moves) and moves != old @moves() {
    @later() == old @draft or (@earlier(1) == old @draft and not @can_redo())
  }

  shared = moves.common_prefix(@moves())
  prove @moves().starts_with(moves) == (shared.size == moves.size)

  // Following an Undo with an Undo is far quicker than making the card again.
  if shared.size == moves.size and shared.size + 1 == @draft.moves.size and @can_undo() {
    @undo()
    if @moves() == moves { return }
    @redo()
  }

  if shared.size < @draft.moves.size { @switch_to_card_of(shared) }
  spec steps_taken = if shared.size < old @draft.moves.size { 1 } else { 0 }
  for played, move in moves[shared.size..] {
    // Each move that's played brings this card one nearer to the other tab's.
    invariant @moves() == moves[..shared.size + played]
    invariant if played > 0 {
      not @can_redo() and @can_undo() and @earlier(1).moves == @draft.moves[..@draft.moves.size - 1]
    }

    invariant if steps_taken + played <= proved_undos {
      @earlier(steps_taken + played) == old @draft
    }

    _ = @play(move)
  }
}

pub fn Project.can_undo(self) -> Bool { @history.can_undo() }
pub fn Project.can_redo(self) -> Bool { @history.can_redo() }

pub fn Project.undo(edit self) {
  claim @draft == old @earlier(1)
  claim identical(@timeline(), (old @timeline()).undone())
  claim if old @can_undo() { @can_redo() and @later() == old @draft }

  @history.undo(edit @draft)
}

pub fn Project.redo(edit self) {
  claim @draft == old @later()
  claim identical(@timeline(), (old @timeline()).redone())
  claim if old @can_redo() { @can_undo() and @earlier(1) == old @draft }

  @history.redo(edit @draft)
}

// The draft that Undo would bring back, and the one that Redo would. A draft holds the whole card,
// which is every dot, all the glue, the count of throws that dries it, and the stencils.
spec fn Project.earlier(self, undos: Int) -> Draft { @timeline().back(undos).now }
spec fn Project.later(self) -> Draft { @timeline().redone().now }

// Whether each draft that Undo could reach from `before` is now one press further back.
spec fn Project.keeps_the_steps_of(self, before: Project) -> Bool {
  every undos in 0..proved_undos { @earlier(undos + 1) == before.earlier(undos) }
}

spec fn Project.timeline(self) -> Timeline<Draft> { Timeline { now: @draft, history: @history } }

// A card that's made again from its saved moves is the same card, dot for dot.
pub proof fn moves_decide_the_card(a: Project, b: Project) {
  require a.moves() == b.moves()
  claim a.draft.card == b.draft.card
}

// As many presses of Redo reverse any number of presses of Undo. This is here only for its claim.
pub fn Project.undo_and_redo(edit self, presses: Size) {
  claim identical(self, old self)

  if presses == 0 or not @can_undo() { return }
  @undo()
  @undo_and_redo(presses - 1)
  @redo()
}
