// The lookout's switch, and its search of the position that's on the screen.
import storage
import ./rules/game { Game }
import ./rules/sighting { Sighting, Word }
import ./search
import ./session

// This doesn't follow the saved setting, or switching in one tab would cost another its pennant.
live setting = storage.slot("lookout", false)
pub var is_on = @setting.value

// Whether it was switched off on opening the position that's still on the screen.
pub var is_standing_down = false

var latest: Sighting? = none
pub live is_watching = @is_on and session.is_awaiting_choice
pub live word: Word? = if @is_watching { @latest?.word_on(session.game) } else { none }

tested claim @word is none or session.game.waves_used() == 0 or session.is_helped
tested claim if @is_standing_down { not @is_on }

pub fn toggle() {
  @is_standing_down = false
  switch_to(not @is_on)
}

fn switch_to(should_be_on: Bool) {
  @is_on = should_be_on
  @setting.set(should_be_on)
}

// The word would come before the player could stop it, and would cost them the game's pennant.
task stand_down_on_opening {
  restart on session.stage

  opened = session.game
  is_at_stake = not session.is_helped and opened.waves_used() > 0 and opened.outcome() != :won
  @is_standing_down = @is_on and is_at_stake
  if not @is_standing_down { return }

  switch_to(false)
  await until session.game != opened
  @is_standing_down = false
}

// This waits for a wave or a glide to finish, so a word is on show as soon as it's found.
task keep_watch {
  run while @is_watching
  restart on session.game

  @latest = none
  seen = session.game
  @latest = await find_word(seen)
  if @word is not none and seen.waves_used() > 0 { session.note_help() }
}

pub fn find_word(seen: Game) -> Sighting { await search.run(() => Sighting.seek(seen)) }

pub fn go_back() {
  if @word?.waves_back() is some(waves) { session.go_back(waves) }
}
