// The card that's laid on the sea when a game is over.
import ../breaking
import ../glide
import ../rules/game
import ../session
import ./stars { Pennant, Stars }

pub view Result(on.open_map) {
  if breaking.is_under_way or glide.is_under_way { return }
  match session.game.outcome() {
    :playing => {}
    :won => <section class="result won" aria-label="Result">
      <Won on.open_map={on.open_map()}/>
    </section>
    :out_of_waves => <section class="result" aria-label="Result"><OutOfWaves/></section>
  }
}

view Won(on.open_map) {
  live waves = session.game.waves_used()
  live par = session.game.puzzle.par

  <div class="rating">
    <Stars earned={game.stars(@waves, @par)}/>
    if session.is_unaided_win { <strong class="unaided"><Pennant/>"Unaided!"</strong> }
  </div>
  <h2>"Jërëjëf! All home."</h2>
  <p>
    "You took {@waves} waves. "
    if @waves == @par { "It can't be done in fewer." } else { "It can be done in {@par}." }
  </p>
  <div class="buttons">
    if session.stage.next() is some(next) {
      <button class="primary" autofocus on.click={session.sail_to(next)}>
        "On to {next.id()}"
      </button>
    } else {
      <button class="primary" autofocus on.click={on.open_map()}>"Back to the coast"</button>
    }
    <button on.click={session.restart()}>"Play again"</button>
  </div>
}

view OutOfWaves() {
  live home = session.bay.boats_home()

  <h2>"The tide has turned"</h2>
  <p>"No more waves are coming, with {@home} of {session.bay.boats.size} boats home."</p>
  <div class="buttons">
    <button class="primary" autofocus on.click={session.restart()}>"Try again"</button>
    <button on.click={session.undo()}>"Take back a wave"</button>
  </div>
}
