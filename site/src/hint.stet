// The hint, and its search of the position that's on the screen.
import ./glide
import ./rules/advice { Advice, Answer }
import ./rules/bay { Hold }
import ./rules/game { Game }
import ./search
import ./session

var answer: Answer? = none
pub live shown: Advice? = @answer?.advice_for(session.game)
pub live advised_end: Hold? = if @shown is some(:hold(first, _)) { first } else { none }
pub live is_seeking = seek.running

// A hint says "this way", so it's never on show with the rope on another end.
tested claim if @shown is some(:hold(first, _)) { session.chosen == first }
tested claim @shown is none or session.is_helped

pub fn ask() {
  glide.finish()

  // The search can take seconds, and a hint that's still on show is still the answer.
  if session.can_choose and @shown is none { seek(session.game) }
}

action seek(asked: Game) {
  skip if running

  @answer = await find_advice(asked)
  session.follow_advice(@advised_end)
  if @shown is not none { session.note_help() }
}

pub fn find_advice(asked: Game) -> Answer { await search.run(() => Answer.seek(asked)) }

// Takes a hint away, whether it's on show or still being sought.
pub fn drop() {
  seek.stop()
  @answer = none
}
