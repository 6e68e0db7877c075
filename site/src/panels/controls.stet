// What the crew is about to do, and the buttons that make it happen.
import icons { Icon }
import ../breaking
import ../damage
import ../hint
import ../lookout
import ../session
import ../words

pub view Controls() {
  <section class="controls" aria-label="Controls">
    <button class="primary" disabled={session.chosen is none} on.click={session.let_wave_come()}>
      <Icon name={icons.waves}/>"Let the wave come"
    </button>
    <div class="buttons">
      <button disabled={not session.can_undo} on.click={session.undo()}>
        <Icon name={icons.undo_2}/>"Undo"
      </button>
      <button disabled={not session.can_redo} on.click={session.redo()}>
        <Icon name={icons.redo_2}/>"Redo"
      </button>
      <button disabled={not session.can_restart} on.click={session.restart()}>
        <Icon name={icons.rotate_ccw}/>"Restart"
      </button>
      <button disabled={not session.can_choose} on.click={hint.ask()}>
        <Icon name={icons.lightbulb}/>"Hint"
      </button>
    </div>
    <Lookout/>
    <p class="guidance" role="status"><Status/></p>
  </section>
}

// The focus stays here when Go back goes away.
view Lookout() {
  <div class="lookout" tabindex="-1">
    <label>
      <input type="checkbox" role="switch" checked={lookout.is_on} on.change={lookout.toggle()}/>
      "Lookout"
    </label>
    <p class="word" role="status">
      if lookout.word is some(word) {
        {words.lookout(word)}
      } else if lookout.is_standing_down {
        "Off, to keep this game unaided."
      } else if lookout.is_watching {
        "Looking out…"
      }
    </p>
    if lookout.word?.waves_back() is not none {
      <button on.click={lookout.go_back()}>"Go back"</button>
    }
  </div>
}

view Status() {
  live hint_text: Text? = if hint.is_seeking {
    "Looking for a way…"
  } else {
    hint.shown.map(words.advice)
  }

  // Otherwise a screen reader wouldn't say it, and with larger text it may be below the screen.
  task show_notice {
    if damage.is_found { Window.focus("damage-notice") }
  }

  if @hint_text is some(text) {
    <span class="hint">{text}</span>
  } else if damage.is_found {
    <span id="damage-notice" class="notice" tabindex="-1">
      "Some saved progress couldn't be read."
    </span>
  }
  if breaking.is_under_way {
    "Hold fast!"
  } else if session.preview is some(passage) {
    verb = if session.chosen is none { "If you hold" } else { "Holding" }
    <b>"{verb} {words.hold(passage.hold)}: "</b>
    {words.preview(passage)}
  } else if session.can_choose and @hint_text is none {
    "Pick the ring on a bow or a stern, to see what the wave will do."
  }
}
