// The boats' glide after Undo, Redo or Go back. It's only a picture: the game has already changed,
// so a glide can be cut short at any moment and nothing is lost.
import ./device
import ./rules/attempt { Attempt }
import ./scene/route { Frame, Route }
import ./sound

const time_per_wave = 360ms
const longest_time = 900ms

// Where the boats are drawn, until they arrive.
pub var frame: Frame? = none
pub live is_under_way = @frame is not none

// `waves` is how many the press has undone or redone.
pub action start(from: Frame, to: Attempt, waves: Size) {
  restart if running

  claim never uses Storage
  claim never uses sound.surf
  claim never uses sound.pluck

  @frame = none
  if device.wants_less_motion() { return }
  way = Route.plan(from, to) else return

  // The time counts from the press, so that a slow first frame doesn't make the boats late.
  began = Clock.monotonic()
  time = min(time_per_wave * waves, longest_time)
  var elapsed = 0s
  while elapsed < time {
    @frame = way.frame(elapsed.float_seconds() / time.float_seconds())
    _ = await Window.next_frame()
    elapsed = Clock.monotonic() - began
  }

  @frame = none
}

pub fn finish() {
  start.stop()
  @frame = none
}
