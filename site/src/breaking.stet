// The wave that's breaking on the screen, and its sounds. It's only a picture: the game has already
// played the wave, so this can be cut short at any moment and nothing is lost.
import ./device
import ./rules/wave { Passage }
import ./sound

const wave_ms = 1900.0

// The wave that's being shown, and how much of it has been, from 0 to 1.
pub var passage: Passage? = none
pub var progress = 0.0
pub live is_under_way = @passage is not none

pub action start(played: Passage) {
  restart if running

  sound.surf(played.wave.strength)
  if not device.wants_less_motion() { await animate(played) }
  if played.after.boats_home() > played.before.boats_home() {
    sound.pluck(played.after.boats_home())
  }
}

fn animate(played: Passage) {
  @passage = played
  @progress = 0.0
  began = await Window.next_frame()
  while @progress < 1.0 {
    now = await Window.next_frame()
    @progress = min((now - began) / wave_ms, 1.0)
  }

  @passage = none
}

pub fn finish() {
  start.stop()
  @passage = none
}
