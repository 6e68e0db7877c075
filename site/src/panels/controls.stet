// What the crew is about to do, and the buttons that make it happen.
import icons { Icon }
import ../session
import ../words

pub view Controls() {
  live has_begun = session.game.waves_used() > 0

  <section class="controls" aria-label="Controls">
    <p role="status">
      if session.breaking is not none {
        "Hold fast!"
      } else if session.preview is some(passage) {
        <b>
          if session.chosen is none { "If you hold " } else { "Holding " }
          "{words.hold(passage.hold)}: "
        </b>
        {words.outlook(passage)}
      } else if session.can_choose {
        "Pick the ring on a bow or a stern, to see what the wave will do."
      }
    </p>
    <button class="primary" disabled={session.chosen is none} on.click={session.let_wave_come()}>
      <Icon name={icons.waves}/>"Let the wave come"
    </button>
    <div class="buttons">
      <button disabled={not @has_begun} on.click={session.undo()}>
        <Icon name={icons.undo_2}/>"Undo"
      </button>
      <button disabled={not @has_begun} on.click={session.restart()}>
        <Icon name={icons.rotate_ccw}/>"Restart"
      </button>
    </div>
  </section>
}
