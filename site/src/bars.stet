// The rows of buttons and figures above and below the card.
import icons { Icon }
import ./advice
import ./commands { Order }
import ./hand
import ./playback
import ./studio

pub view TopBar() {
  <div class="bar">
    <Tool label="Undo" icon={icons.undo_2} order={:undo} disabled={not studio.project.can_undo()}/>
    <Tool label="Redo" icon={icons.redo_2} order={:redo} disabled={not studio.project.can_redo()}/>
    <p class="hint" role="status">
      if playback.is_replaying {
        "This is how your card was made."
      } else {
        {advice.hint(playback.scene.card, playback.scene.wet_glue, hand.kit)}
      }
    </p>
    <Tool
      label={if playback.is_replaying { "Stop" } else { "Replay" }}
      icon={if playback.is_replaying { icons.square } else { icons.play }}
      order={:replay}
      disabled={not studio.can_replay}
    />
    <button class="new" on.click={commands.run(:open(:new_card))}>
      <Icon name={icons.file_plus}/>"New card"
    </button>
    <button
      class="icon"
      aria-label="Help"
      data-tip="How it works"
      on.click={commands.run(:open(:help))}
    >
      <Icon name={icons.circle_question_mark}/>
    </button>
  </div>
}

// A button that shrinks to its icon when there's little room.
view Tool(label: Str, icon: icons.Drawing, order: Order, ...button) {
  <button aria-label={label} on.click={commands.run(order)} ...>
    <Icon name={icon}/><span class="label">{label}</span>
  </button>
}

pub view BottomBar() {
  <div class="bar">
    <Wetness/>
    <Counts/>
    <button class="bright" disabled={not studio.can_tip} on.click={commands.run(:tip)}>
      <Icon name={icons.arrow_down_to_line}/>"Tip the card"
    </button>
    <button disabled={not studio.can_save} on.click={commands.run(:open(:save))}>
      <Icon name={icons.download}/>"Save"
    </button>
  </div>
}

view Wetness() {
  glues = playback.scene.wet_glue.drying

  <ul class="wetness" aria-label="Wet glue" aria-live="polite">
    if glues.is_empty() { <li class="dry">"No wet glue"</li> }
    for drying in glues {
      <li style.background-color="hsl({drying.glue.hue} 90% 80%)">
        <strong>"{drying.glue.label}: "</strong>{drying.text()}
      </li>
    }
  </ul>
}

view Counts() {
  (stuck, loose) = playback.scene.counts()

  <p class="counts">
    <span>"{stuck.with_commas()} stuck ·"</span>" "<span>"{loose.with_commas()} loose"</span>
  </p>
}
