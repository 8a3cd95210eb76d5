// The dialog that explains the page.
import widgets/shortcuts
import ./commands
import ./cover { most_stencils }
import ./materials { Glue }
import ./modal { Modal }

pub view HelpDialog(on.close) {
  <Modal class="help" aria-label="How it works" on.close={on.close()}>
    <h2>"How it works"</h2>
    <div class="columns">
      <div>
        <p>
          <strong>"Draw in glue. "</strong>
          "Quick glue is wet for {Glue.quick.wet_throws} throw, medium for {Glue.medium.wet_throws} and slow for {Glue.slow.wet_throws}. "
          "Only throws dry it, even ones that miss, so take your time."
        </p>
        <p>
          <strong>"Throw confetti. "</strong>
          "A dot sticks where it first touches wet glue that nothing is covering. "
          "So quick glue keeps one color, and slow glue gathers several. "
          "Fresh glue can go on top of anything."
        </p>
        <p>
          <strong>"Lay a stencil "</strong>
          "to keep glue and dots off. A Shield covers its shape, and a Window covers all the rest. "
          "Up to {most_stencils} can be down, and glue still dries under them. "
          "Lift stencil takes off the latest, with the dots that lie on it."
        </p>
        <p>
          <strong>"Slide "</strong>
          "moves the latest stencil as far as you drag, from anywhere on the card. "
          "Loose dots that lie wholly on it ride along, and it brushes away others where it comes down."
        </p>
        <p>
          <strong>"Coat "</strong>
          "spreads the chosen glue over all that's uncovered. So a Window and a Coat make a filled shape."
        </p>
        <p>
          <strong>"Tip the card. "</strong>"The loose dots slide off, and your picture is left."
        </p>
        <p class="muted">
          "With a keyboard, tab to the card and aim with the arrow keys, adding Shift for fine steps. "
          "Press Space to click, or hold it to drag."
        </p>
      </div>
      <shortcuts.Sheet commands={commands.all}/>
    </div>
    <footer><button class="primary" on.click={on.close()}>"Got it"</button></footer>
  </Modal>
}
