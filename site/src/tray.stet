// The tray of supplies beside the table.
import icons { Icon }
import ./commands
import ./cover { most_stencils }
import ./figure { Figure }
import ./hand
import ./kit { Shelf }
import ./lettering
import ./materials { Amount, Glue, Nozzle, Paper, Stock }
import ./stencil { Cut }
import ./studio

pub view GlueShelf() {
  <section class="shelf" class.in-hand={hand.kit.tool == :bottle} aria-label="Glue">
    <header>
      <h2><span class="step">"1"</span>"Draw in glue"</h2>
      <CoatButton glue={hand.kit.glue}/>
    </header>
    <div class="bottles" role="group" aria-label="Kind of glue">
      for glue in Glue.all { <Bottle glue={glue}/> }
    </div>
    <div class="choices" role="group" aria-label="Nozzle">
      for nozzle in Nozzle.all {
        <button
          class="plain"
          aria-pressed={hand.kit.nozzle == nozzle}
          on.click={hand.choose_nozzle(nozzle)}
        >
          <svg viewBox="-30 -30 60 60" aria-hidden="true">
            <circle r={nozzle.radius + 2} fill="currentColor"/>
          </svg>
          {nozzle.label}
        </button>
      }
    </div>
    <MotifPicker shelf={:glue}/>
  </section>
}

view CoatButton(glue: Glue) {
  <button
    class="small coat"
    data-tip="Spread {glue.name} glue over every uncovered place"
    style.background-color="hsl({glue.hue} 90% 80%)"
    on.click={commands.run(:coat)}
  >
    <Icon name={icons.paint_roller}/>"Coat"
  </button>
}

// How a shelf speaks of its motif. `excuse` comes before any characters that the alphabet lacks.
data Wording { group: Text, field: Text, excuse: Text }

fn wording_of(shelf: Shelf) -> Wording {
  match shelf {
    :glue => Wording {
      group: "What to draw",
      field: "Words to write",
      excuse: "The glue can't write",
    }
    :stencils => Wording {
      group: "Shape of stencil",
      field: "Words to cut",
      excuse: "A stencil can't have",
    }
  }
}

view MotifPicker(shelf: Shelf) {
  <div class="choices" role="group" aria-label={wording_of(shelf).group}>
    for figure in Figure.all { <FigureButton shelf={shelf} figure={figure}/> }
  </div>
  if hand.kit.motif(shelf).figure == :words { <WordsField shelf={shelf}/> }
}

view FigureButton(shelf: Shelf, figure: Figure) {
  (name, label) = match shelf {
    :glue => (figure.label, "{figure.label}")
    :stencils => (figure.stencil_name, "{figure.stencil_name} stencil")
  }

  <button
    class="plain"
    aria-label={label}
    data-tip={name}
    aria-pressed={hand.kit.motif(shelf).figure == figure}
    on.click={hand.choose_figure(shelf, figure)}
  >
    <FigureIcon figure={figure}/>
  </button>
}

view FigureIcon(figure: Figure) {
  match figure {
    :freehand => <Icon name={icons.signature}/>
    :words => <Icon name={icons.case_upper}/>
    :heart => <Icon name={icons.heart}/>
    :star => <Icon name={icons.star}/>
    :ring => <Icon name={icons.circle}/>
  }
}

view WordsField(shelf: Shelf) {
  live words = hand.kit.motif(shelf).words
  live missing = lettering.missing(@words).map(letter => "{letter}")

  <input
    aria-label={wording_of(shelf).field}
    placeholder="Happy birthday"
    maxlength="24"
    autofocus
    value={@words}
    on.input={hand.set_words(shelf, value)}
  />
  if not @missing.is_empty() {
    <small role="status">"{wording_of(shelf).excuse} {@missing.join(" ")}"</small>
  }
}

view Bottle(glue: Glue) {
  <button
    class="plain bottle"
    aria-label="{glue.label} glue"
    aria-description="Wet for {glue.wet_throws.with_noun("throw", "throws")}"
    aria-pressed={hand.kit.tool == :bottle and hand.kit.glue == glue}
    on.click={hand.choose_glue(glue)}
  >
    <svg viewBox="0 0 40 70" aria-hidden="true">
      <path d="M18.5 1h3l3 16h-9z" fill="hsl({glue.hue} 70% 42%)"/>
      <rect x="12" y="16" width="16" height="8" rx="2" fill="hsl({glue.hue} 70% 34%)"/>
      <path
        d="M13 24h14q8 2 8 11v29q0 5-5 5h-20q-5 0-5-5v-29q0-9 8-11z"
        fill="hsl({glue.hue} 90% 68%)"
      />
      <path
        d="M9.5 35v27"
        stroke="white"
        stroke-opacity="0.55"
        stroke-width="2"
        stroke-linecap="round"
      />
      <circle cx="21" cy="48" r="9.5" fill="white"/>
      <text x="21" y="52.5" text-anchor="middle" fill="hsl({glue.hue} 70% 28%)">
        {glue.wet_throws}
      </text>
    </svg>
    <strong>{glue.label}</strong>
    <small>{glue.wet_throws.with_noun("throw", "throws")}</small>
  </button>
}

pub view ConfettiShelf() {
  <section class="shelf" class.in-hand={hand.kit.tool == :confetti} aria-label="Confetti">
    <header>
      <h2><span class="step">"2"</span>"Throw confetti"</h2>
      <label>
        <input
          type="checkbox"
          role="switch"
          checked={hand.kit.is_mixing}
          on.change={hand.set_mixing(checked)}
        />
        "Mix"
      </label>
    </header>
    <div class="papers" role="group" aria-label="Color of paper">
      for paper in Paper.all {
        <button
          class="plain swatch"
          aria-label={paper.label}
          data-tip={paper.label}
          aria-pressed={hand.kit.papers.has(paper)}
          style.background-color="{paper.color()}"
          on.click={hand.choose_paper(paper)}
        ></button>
      }
    </div>
    <div class="choices" role="group" aria-label="How much to throw">
      for amount in Amount.all {
        <button
          class="plain"
          aria-pressed={hand.kit.amount == amount}
          on.click={hand.choose_amount(amount)}
        >
          {amount.label}
        </button>
      }
    </div>
  </section>
}

pub view StencilShelf() {
  card = studio.project.draft.card

  <section class="shelf" class.in-hand={hand.kit.tool is :stencil | :slide} aria-label="Stencils">
    <header>
      <h2>"Stencils"</h2>
      <small class="down">"{card.cover.stencils.size} of {most_stencils}"</small>
      <button class="small" disabled={not card.can_lift()} on.click={commands.run(:lift)}>
        "Lift stencil"
      </button>
    </header>
    <div class="choices" role="group" aria-label="Lay or slide a stencil">
      for cut in Cut.all { <CutButton cut={cut}/> }
      <SlideButton/>
    </div>
    <MotifPicker shelf={:stencils}/>
  </section>
}

view CutButton(cut: Cut) {
  <button
    class="plain"
    data-tip={if cut == :shield { "Covers its shape" } else { "Covers all but its shape" }}
    aria-pressed={hand.kit.tool != :slide and hand.kit.cut == cut}
    on.click={hand.choose_cut(cut)}
  >
    <svg viewBox="-10 -10 20 20" aria-hidden="true" fill="currentColor" fill-rule="evenodd">
      <path
        d={
          "M-6 0a6 6 0 0 0 12 0a6 6 0 0 0-12 0"
            + if cut == :window { "M-10-9h20v18h-20z" } else { "" }
        }
      />
    </svg>
    {cut.label}
  </button>
}

view SlideButton() {
  <button
    class="plain"
    data-tip="Pushes the latest stencil along"
    aria-pressed={hand.kit.tool == :slide}
    disabled={not studio.has_stencil}
    on.click={commands.run(:slide)}
  >
    <Icon name={icons.move}/>"Slide"
  </button>
}

pub view StockShelf() {
  <section class="shelf" aria-label="Card">
    <header>
      <h2>"Card"</h2>
      <div class="stocks" role="group" aria-label="Color of card">
        for stock in Stock.all {
          <button
            class="plain swatch"
            aria-label="{stock.label} card"
            data-tip={stock.label}
            aria-pressed={studio.stock == stock}
            style.background-color={stock.color}
            on.click={studio.choose_stock(stock)}
          ></button>
        }
      </div>
    </header>
  </section>
}
