import ./helpers { at, line, pinch }
import ./materials { Glue }
import ./stencil { Cut }

type Step =
  | draw(Glue, x: u8)
  | throw(seed: u8)
  | tip
  | coat(Glue)
  | lay(Cut, x: u8)
  | lift
  | slide(across: i8, down: i8)
  | undo
  | redo
  | new_card

fn circle(cut: Cut, x: u8) -> Move { :lay(Stencil { cut, shape: :strokes([[at(x, 100)]], 60) }) }

fn slide(across: Int, down: Int) -> Move { :slide(Drag { from: at(0, 0), to: at(across, down) }) }

test "an undone throw leaves quick glue wet enough to catch the same dots again" {
  var project = Project([line(:quick, 100)])
  _ = project.play(pinch(1))
  first_try = project.draft.card
  expect first_try.stuck_count() > 20

  project.undo()
  expect project.draft.card.stuck_count() == 0 and project.draft.card.loose.is_empty()
  _ = project.play(pinch(1))
  expect project.draft.card == first_try

  _ = project.play(pinch(2))
  expect project.draft.card.marks == first_try.marks
}

test "undo and redo walk through a plain list of every card so far" (steps: List<Step>) {
  set_time_limit(120s)
  var project = Project([]), cards: List<Card> = [Card()], current = 0
  for step in steps[..min(steps.size, 12)] {
    match step {
      :draw(glue, x) => _ = project.play(line(glue, x))
      :throw(seed) => _ = project.play(pinch(seed))
      :tip => _ = project.play(:tip)
      :coat(glue) => _ = project.play(:coat(glue))
      :lay(cut, x) => _ = project.play(circle(cut, x))
      :lift => _ = project.play(:lift)
      :slide(across, down) => _ = project.play(slide(across, down))
      :new_card => project.switch_to_card_of([line(:slow, 0)])
      :undo => project.undo()
      :redo => project.redo()
    }

    match step {
      :undo => current = max(current - 1, 0)
      :redo => current = min(current + 1, cards.size - 1)
      else => {
        current += 1
        cards.truncate(current)
        cards.push(project.draft.card)
      }
    }

    expect project.draft.card == cards[current]
    expect project.can_undo() == (current > 0) and project.can_redo() == (current < cards.size - 1)
  }

  expect Project(project.moves()).draft == project.draft
}

test "stored moves can't lay a thirteenth stencil, or lift one that isn't there" {
  twelve = List.filled_by(12, i => circle(:shield, u8(i))) + [pinch(1)]
  card = Project(twelve).draft.card
  expect card.cover.stencils.size == 12 and card.loose.size == 260
  expect Project([Move.lift] + twelve + [circle(:window, 0)]).draft.card == card
}

test "stored moves can't slide a stencil that isn't there, or slide one off the card" {
  moves = [circle(each(Cut.all), 100), pinch(1)]
  farthest = Move.slide(Drag { from: at(-4000, 4000), to: at(4000, -4000) })
  expect Project([slide(5, 5)] + moves + [slide(0, 0), slide(-161, 0), farthest]).draft.card
    == Project(moves).draft.card
}

test "undo goes back 500 moves" {
  var project = Project(List.filled(501, line(:slow, 0)))
  while project.can_undo() { project.undo() }
  expect project.draft.card.marks.size == 1
}

test "each of 500 undos brings back its own card, across new cards, and so does each redo" {
  set_time_limit(120s)
  var project = Project([]), drafts: List<Draft> = []
  for i in 0..530 {
    match i % 53 {
      20 | 21 => _ = project.play(pinch(u8.wrap(i)))
      10 | 25 => _ = project.play(circle(Cut.all[i % 2], u8.wrap(i)))
      15 => _ = project.play(:coat(:medium))
      22 | 26 => _ = project.play(slide(i % 40, 9))
      30 => _ = project.play(:lift)
      40 => _ = project.play(:tip)
      52 => project.switch_to_card_of([line(:quick, u8.wrap(i))])
      else => _ = project.play(line(Glue.all[i % 3], u8.wrap(i)))
    }

    drafts.push(project.draft)
  }

  for i in reverse 29..529 {
    project.undo()
    expect project.draft == drafts[i]
  }

  expect not project.can_undo()
  for i in 30..530 {
    project.redo()
    expect project.draft == drafts[i]
  }

  expect not project.can_redo()
}

test "each move of a card that's been made again can be undone" {
  moves = [line(:medium, 0), pinch(1), :tip, line(:quick, 90), pinch(2), pinch(3), :tip]
  var project = Project(moves[..3])
  project.catch_up(moves)
  for kept in reverse 0..moves.size {
    project.undo()
    expect project.draft == Project(moves[..kept]).draft
  }

  expect not project.can_undo()
}

test "catching up gives the card that the moves make, whatever was there before" {
  moves = [line(:medium, 0), pinch(1), pinch(2)]
  for earlier in [moves[..0], moves[..2], moves[..], moves[1..]] {
    var project = Project(earlier)
    project.catch_up(moves)
    expect project.draft == Project(moves).draft
  }
}

test "another tab's Undo is one here too, so Undo goes on back and Redo reverses it" {
  moves = [line(:medium, 0), pinch(1), pinch(2)]
  var project = Project(moves)
  project.catch_up(moves[..2])
  project.undo()
  expect project.moves() == moves[..1]
  for _ in 0..2 { project.redo() }
  expect project.draft == Project(moves).draft
}

test "of two moves that are saved at once, Undo reaches the one that was overwritten" {
  (mine, theirs) = ([line(:slow, 0), pinch(1)], [line(:slow, 0), pinch(2)])
  var project = Project(mine)
  project.catch_up(theirs)
  for _ in 0..2 { project.undo() }
  expect project.draft == Project(mine).draft
}

// The card that's on the table, and each one that Undo can bring back.
fn drafts_behind(take project: Project) -> List<Draft> {
  var drafts: List<Draft> = [project.draft]
  while project.can_undo() {
    project.undo()
    drafts.push(project.draft)
  }

  drafts
}

type Change = draw(Glue) | undo | redo | new_card(List<Glue>)

// In each turn one of two tabs catches up, and then makes changes that the other hasn't heard of.
test "whatever another tab does, each card that Undo could reach is still within reach" (
  turns: List<List<Change>>,
) {
  var tabs = [Project([]), Project([])], saved = List<Move>()
  for turn, changes in turns[..min(turns.size, 6)] {
    edit tab = tabs[turn % 2]
    before = drafts_behind(tab)
    tab.catch_up(saved)
    var redone = copy tab
    redone.redo()
    after = drafts_behind(redone)
    expect after[after.size - min(before.size, after.size)..] == before

    for change in changes[..min(changes.size, 4)] {
      match change {
        :draw(glue) => _ = tab.play(line(glue, 0))
        :undo => tab.undo()
        :redo => tab.redo()
        :new_card(glues) =>
          tab.switch_to_card_of(glues[..min(glues.size, 3)].map(glue => line(glue, 0)))
      }
    }

    saved = tab.moves()
  }
}
