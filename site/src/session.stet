// The game that's on the screen, and everything that the player can do to it.
import ./breaking
import ./damage
import ./glide
import ./hint
import ./honors
import ./rules/attempt { Attempt }
import ./rules/bay { Hold }
import ./rules/pennants { is_earned_by }
import ./rules/sitting { Sitting }
import ./rules/stage { Stage }
import ./rules/wave { Passage }
import ./saves
import ./scene/route { Frame }

pub var stage = saves.bookmark.value.read_stage()
var sitting = Sitting(saves.bookmark.value.read_attempt())
pub live game = @sitting.attempt.game

// The end that the crew has its rope on.
pub var chosen: Hold? = none

// The end that the pointer is over.
var pointed: Hold? = none

// Where the boats are on the screen.
pub live drawn: Frame = if breaking.passage is some(passage) {
  route.in_wave(passage, @waves_spent, breaking.progress)
} else {
  glide.frame else route.at_rest(@game)
}

// The panels don't run ahead of the picture, so they describe the bay as it was before that wave.
pub live bay = if breaking.passage is some(passage) { passage.before } else { @game.bay() }
pub live waves_spent = @game.waves_used() - if breaking.is_under_way { 1 } else { 0 }
pub live can_choose = not breaking.is_under_way and @game.outcome() == :playing
pub live is_awaiting_choice = @can_choose and not glide.is_under_way
pub live can_restart = not @sitting.attempt.is_fresh()
pub live can_undo = @sitting.can_undo()
pub live can_redo = @sitting.attempt.can_redo()
pub live is_helped = @sitting.attempt.is_helped
pub live best_here = honors.best_at(@stage.id(), @game.puzzle.par)
pub live is_unaided_win = is_earned_by(@sitting.attempt)

// Once the rope is on an end, that's what is previewed, since that's what the wave would do.
pub live preview: Passage? = if @is_awaiting_choice and (@chosen else @pointed) is some(hold) {
  @game.preview(hold)
} else {
  none
}

// The wave on the screen is the one that was just played, and the rope is only ever on a real end.
tested claim not breaking.is_under_way or breaking.passage == @game.passages.last()
tested claim if @chosen is some(hold) { @can_choose and hold.boat < @bay.boats.size }

// Nothing else goes on in the picture during a glide.
tested claim if glide.is_under_way {
  not breaking.is_under_way and @chosen is none and hint.shown is none
}

pub fn point_at(hold: Hold?) { @pointed = hold }

pub fn choose(hold: Hold) {
  glide.finish()
  if not @can_choose { return }
  @chosen = hold
  hint.drop()
}

// Chooses the boat's stern, or her bow if the rope is on her stern already.
pub fn choose_next_end(boat: Size) {
  stern = Hold { boat, end: :stern }
  choose(if @chosen == stern { Hold { boat, end: :bow } } else { stern })
}

pub fn let_go() {
  @chosen = none
  hint.drop()
}

// Puts the rope on a hint's end, or takes it off, and previews no other.
pub fn follow_advice(hold: Hold?) {
  @chosen = hold
  @pointed = none
}

pub fn note_help() {
  if @is_helped { return }
  @sitting.note_help()
  (id, shown) = (@stage.id(), @game)
  saves.bookmark.change(it => it.note_help(id, shown))
}

// The first press on an end puts the rope on it, and the second lets the wave come.
pub fn press(hold: Hold) {
  if @chosen == hold { let_wave_come() } else { choose(hold) }
}

pub fn let_wave_come() {
  hold = @chosen else return
  passage = @game.preview(hold) else return
  settle()
  damage.mend_saves()
  _ = @sitting.play(hold)
  save()
  honors.record_if_won(@stage.id(), @sitting.attempt)
  breaking.start(passage)
}

// With nothing to do, these three save nothing, since another tab may have played on.
pub fn undo() {
  if @sitting.can_undo_restart() {
    change_at_once(it => it.undo())
  } else if @can_undo {
    change_with_glide(1, it => it.undo())
  }
}

pub fn redo() {
  if @can_redo { change_with_glide(1, it => it.redo()) }
}

pub fn restart() {
  if @can_restart { change_at_once(it => it.restart()) }
}

pub fn go_back(waves: Size) { change_with_glide(waves, it => it.go_back(waves)) }

// Goes back to the game that was left there, unless it was won. Choosing the stage that's already
// on the screen leaves its game as it is.
pub fn sail_to(destination: Stage) {
  if destination == @stage { return }
  settle()
  @stage = destination
  left = saves.bookmark.value.attempt_at(destination)
  @sitting = Sitting(if left.game.outcome() == :won { Attempt(left.game.puzzle) } else { left })
  save()
}

fn change_at_once(make_change: fn(edit Sitting)) {
  settle()
  make_change(edit @sitting)
  save()
}

// `waves` is how many the change undoes or redoes.
fn change_with_glide(waves: Size, make_change: fn(edit Sitting)) {
  from = @drawn
  change_at_once(make_change)
  glide.start(from, @sitting.attempt, waves)
}

fn save() {
  (id, played) = (@stage.id(), @sitting.attempt)
  saves.bookmark.change(it => it.keep(id, played))
}

// Forgets whatever belonged to the position that's about to change.
fn settle() {
  breaking.finish()
  glide.finish()
  @pointed = none
  let_go()
}
