// What stencils keep off a card, on whole cards that are made with them.
import test_tabs { BrowserTab, becomes_true, open_tab }
import ../helpers { at, is_in, stuck_dots }
import ../likeness { has_hue }
import ../marks { Dot }
import ../page_helpers {
  Circle, click_at, coat_with, color_on, colors_on, counts, drag, draw, is_red, lay_circle,
  left_circle, looks_coated, looks_covered, middle_circle, new_card, open_blank_card,
  open_true_size_card, press_download, saved_card, sight_of, slide, stencils_down, throw_at, tip,
  wetness,
}
import ../png_reading { Picture }
import ../vector { distance }

with test_tabs

// These two allow a unit at the edge.
fn is_inside(dot: Dot, circle: Circle) -> Bool {
  distance(dot.disc.center, circle.center) + F64(dot.disc.radius) <= F64(circle.radius + 1)
}

fn is_outside(dot: Dot, circle: Circle) -> Bool {
  distance(dot.disc.center, circle.center) - F64(dot.disc.radius) >= F64(circle.radius - 1)
}

fn saved_png(tab: BrowserTab) -> List<u8> {
  tab.click("Save")
  file = press_download(tab)
  tab.click("Back to the table")
  file.body
}

test "a Window and a Coat keep every dot inside the shape, and the rest of the picture bare" {
  set_time_limit(240s)
  tab = open_true_size_card()
  lay_circle(tab, "Window", middle_circle)
  coat_with(tab, "Slow")
  for _ in 0..2 {
    throw_at(tab, 525.0, 375.0, paper: "Cherry", amount: "Shower")
  }

  tab.click("Lift stencil")
  if tab.is_enabled("Tip the card") { tip(tab) }
  stuck = stuck_dots(saved_card(tab))
  expect stuck.size > 1000 and counts(tab) == (stuck.size, 0)
  expect stuck.all(dot => is_inside(dot, middle_circle))
  expect wetness(tab) == ["Slow: 4 throws left"]
  throw_at(tab, 150.0, 150.0, paper: "Cherry", amount: "Pinch")
  expect counts(tab).0 == stuck.size

  // A card with one speck of dots in the middle is bare everywhere outside the circle.
  picture = Picture.read(saved_png(tab))
  new_card(tab, "Blank")
  click_at(tab, 525.0, 375.0)
  throw_at(tab, 525.0, 375.0, paper: "Cherry", amount: "Pinch")
  bare = Picture.read(saved_png(tab))
  for y in 0..750 {
    for x in 0..1050 {
      if (x - 525).pow(2) + (y - 375).pow(2) <= 201 * 201 { continue }
      expect picture.color_at(2 * x, 2 * y) == bare.color_at(2 * x, 2 * y)
    }
  }
}

test "a Shield keeps a coat wet and free for the next color" {
  set_time_limit(120s)
  tab = open_true_size_card()
  coat_with(tab, "Slow")
  lay_circle(tab, "Shield", middle_circle)
  throw_at(tab, 525.0, 375.0, paper: "Cherry", amount: "Shower")
  stuck = stuck_dots(saved_card(tab))
  expect stuck.size > 2000 and counts(tab).0 == stuck.size
  expect stuck.all(dot => is_outside(dot, middle_circle))

  tab.click("Lift stencil")
  expect counts(tab).0 == stuck.size
  expect saved_card(tab).loose.all(dot => is_outside(dot.value, middle_circle))
  throw_at(tab, 525.0, 375.0, paper: "Lemon", amount: "Pinch")
  expect counts(tab).0 > stuck.size + 200 and wetness(tab) == ["Slow: 4 throws left"]
}

test "a line that's drawn across a Shield is broken by it, and doesn't seal the glue beneath" {
  set_time_limit(120s)
  tab = open_blank_card()
  draw(tab, "Slow", (450.0, 375.0), (600.0, 375.0))
  lay_circle(tab, "Shield", middle_circle)
  for label in ["Quick glue", "Broad"] { tab.click(label) }
  drag(tab, (100.0, 375.0), (950.0, 375.0))
  tab.click("Lift stencil")
  expect colors_on(tab, "#glue", [(200.0, 375.0), (850.0, 375.0)]).all(color => has_hue(color, 36))
  expect colors_on(tab, "#glue", [(380.0, 375.0), (670.0, 375.0)]).all(color => color.a == 0)
  expect has_hue(color_on(tab, "#glue", 525.0, 378.0), 200)

  throw_at(tab, 150.0, 150.0, paper: "Cherry", amount: "Pinch")
  expect wetness(tab) == ["Slow: 5 throws left"] and counts(tab).0 == 0
  throw_at(tab, 525.0, 375.0)
  expect counts(tab).0 > 20
}

// A heart Window, a slow coat, a Shield of the word MUM that's slid up by `rise`, and five showers.
fn make_mums_card(rise: Int = 0) -> BrowserTab {
  tab = if rise > 0 { open_true_size_card() } else { open_blank_card() }
  for label in ["Window", "Heart stencil"] { tab.click(label) }
  drag(tab, (525.0, 375.0), (845.0, 375.0))
  coat_with(tab, "Slow")
  for label in ["Shield", "Words stencil"] { tab.click(label) }
  tab.type("Words to cut", "MUM")
  click_at(tab, 525.0, 375.0)
  if rise > 0 { slide(tab, 0, -rise) }
  tab.set_reduced_motion(true)
  for _ in 0..5 {
    throw_at(tab, 525.0, 375.0, paper: "Cherry", amount: "Shower")
  }

  tab
}

// The percentage of a box of the card that's red in the picture.
fn redness(picture: Picture, left: Int, top: Int, right: Int, bottom: Int) -> Int {
  var red = 0
  for y in top..bottom {
    for x in left..right {
      if is_red(picture.color_at(2 * x, 2 * y)) { red += 1 }
    }
  }

  100 * red / ((right - left) * (bottom - top))
}

test "a word is left bare in a filled heart, and the picture is the same once the stencils are off" {
  set_time_limit(240s)
  tab = make_mums_card()
  png = saved_png(tab)
  picture = Picture.read(png)

  // These are a lobe, the hollow of the U, its two uprights, and a corner of the card.
  expect redness(picture, 300, 150, 450, 280) > 70 and redness(picture, 500, 310, 550, 400) > 70
  expect redness(picture, 474, 310, 490, 385) == 0 and redness(picture, 560, 310, 576, 385) == 0
  expect redness(picture, 0, 500, 350, 750) == 0

  tab.click("Lift stencil")
  expect stencils_down(tab) == 1 and looks_covered(tab, 50.0, 50.0)
  expect not looks_covered(tab, 482.0, 350.0) and looks_coated(tab, 482.0, 350.0)
  tab.click("Lift stencil")
  expect tab.is_disabled("Lift stencil") and not looks_covered(tab, 50.0, 50.0)
  expect saved_png(tab) == png
}

test "stencils and a coat outlast a reload, another tab, the list of earlier cards and a replay" {
  set_time_limit(300s)
  tab = make_mums_card()
  before = sight_of(tab)
  expect wetness(tab) == ["Slow: 1 throw left"] and stencils_down(tab) == 2
  tab.reload()
  expect sight_of(tab) == before
  second = open_tab("/")
  expect sight_of(second) == before
  second.close()

  new_card(tab, "Blank")
  expect stencils_down(tab) == 0 and not looks_covered(tab, 50.0, 50.0)
  tab.click("Midnight card")
  new_card(tab, "Earlier card 1")
  expect sight_of(tab) == before

  tab.click("Replay")
  expect not looks_covered(tab, 50.0, 50.0)
  expect becomes_true(2s, () => looks_covered(tab, 50.0, 50.0))
  expect not looks_covered(tab, 482.0, 350.0)
  expect becomes_true(2s, () => looks_covered(tab, 482.0, 350.0))
  expect becomes_true(20s, () => tab.is_visible("Replay")) and sight_of(tab) == before
}

test "a Window that's slid along makes a second disc like the first" {
  set_time_limit(240s)
  tab = open_true_size_card()
  lay_circle(tab, "Window", left_circle)
  coat_with(tab, "Quick")
  throw_at(tab, 150.0, 375.0, paper: "Cherry", amount: "Handful")
  tip(tab)
  marks = saved_card(tab).marks
  slide(tab, 750, 0)
  expect saved_card(tab).marks == marks and counts(tab) == (marks.size - 1, 0)
  expect looks_covered(tab, 150.0, 375.0) and looks_covered(tab, 20.0, 20.0)
  coat_with(tab, "Quick")
  throw_at(tab, 900.0, 375.0, paper: "Lemon", amount: "Handful")

  picture = Picture.read(saved_png(tab))
  for (hue, middle) in [(354, at(150, 375)), (49, at(900, 375))] {
    var reaches = List<F64>()
    for y in 0..750 {
      for x in 0..1050 {
        // The bare card is a pale yellow too.
        color = picture.color_at(2 * x, 2 * y)
        if color.b < 150 and has_hue(color, hue) { reaches.push(distance(at(x, y), middle)) }
      }
    }

    expect reaches.size > 15_000 and (reaches.max() else 0.0).is_near(120.0, 2.0)
  }
}

test "a word that's slid up is all inside its heart, wherever and however the card is seen again" {
  set_time_limit(300s)
  tab = make_mums_card(rise: 60)
  made = saved_card(tab)
  [heart, word] = made.cover.stencils else panic("expected two stencils")
  picture = Picture.read(saved_png(tab))
  expect redness(picture, 500, 250, 550, 340) > 70 and redness(picture, 474, 400, 576, 440) > 70
  expect redness(picture, 474, 250, 490, 325) == 0 and redness(picture, 560, 250, 576, 325) == 0
  for y, row in word.covered.rows {
    for span in row {
      for x in span.from..span.to { expect not is_in(heart.covered.value, x, y) }
    }
  }

  before = sight_of(tab)
  tab.reload()
  expect sight_of(tab) == before
  second = open_tab("/")
  second.resize(1426, 1000)
  expect sight_of(second) == before
  second.close()
  for choice in ["Blank", "Earlier card 1"] { new_card(tab, choice) }
  expect sight_of(tab) == before and saved_card(tab) == made

  // The U's left side is seen where it was laid, and then higher up.
  tab.click("Replay")
  var seen = List<List<Bool>>()
  for _ in 0..10 {
    now = colors_on(tab, "#stencils", [(482.0, 380.0), (482.0, 260.0)]).map(color => color.a > 100)
    if seen.last() != now { seen.push(now) }
  }

  expect seen == [[false, false], [true, false], [false, true]]
  expect becomes_true(20s, () => tab.is_visible("Replay")) and sight_of(tab) == before
}
