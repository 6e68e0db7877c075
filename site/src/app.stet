// The page: the board, a panel on each side of it, and the dialogs.
import icons { Icon }
import widgets/shortcuts
import ./commands { Command, commands }
import ./hint
import ./lookout
import ./panels/briefing { Briefing, Heading }
import ./panels/coast { CoastMap }
import ./panels/controls { Controls }
import ./panels/forecast { Forecast }
import ./panels/help { Help }
import ./panels/result { Result }
import ./rules/logbook { Logbook }
import ./rules/pennants { Pennants }
import ./rules/solver
import ./rules/stage { Stage }
import ./scene/board { Board }
import ./scene/ends
import ./session
import ./sound

// A search can take seconds, so each goes through `search.run`, but for the short ones that make a
// day's puzzle.
claim never uses solver.solve except [hint.find_advice, lookout.find_word, Stage.puzzle]

// Only playing a wave can earn a result, so Restart, Undo and Redo never change one.
claim never uses Logbook.record except [session.let_wave_come]
claim never uses Pennants.award except [session.let_wave_come]

type Overlay = map | help

var overlay: Overlay? = none
var listener = shortcuts.Listener()

view Page() {
  <main
    class="game light"
    on.keydown={
      command = @listener.press(event, commands(session.bay.boats.size)) else return

      // A key that's held down would flick the switch to and fro, with a new search each time.
      if not (event.repeat and command == :lookout) { run(command) }
    }
  >
    <div class="panel about">
      <header class="masthead"><Heading/><Menu/></header>
      <div class="notes"><Briefing/></div>
    </div>
    <Board><Result on.open_map={@overlay = :map}/></Board>
    <div class="panel helm">
      <div class="tide"><Forecast/></div>
      <div class="orders"><Controls/></div>
    </div>
    if @overlay == :map { <CoastMap on.close={@overlay = none}/> }
    if @overlay == :help { <Help on.close={@overlay = none}/> }
  </main>
}

view Menu() {
  <nav aria-label="Game">
    <button aria-label="The coast" on.click={@overlay = :map}>
      <Icon name={icons.map}/><span class="caption">"The coast"</span>
    </button>
    <button aria-label="How to play" on.click={@overlay = :help}>
      <Icon name={icons.circle_help}/><span class="caption">"How to play"</span>
    </button>
    <button aria-label="Sound" aria-pressed={sound.is_on} on.click={sound.toggle()}>
      <Icon name={if sound.is_on { icons.volume_2 } else { icons.volume_x }}/>
    </button>
  </nav>
}

fn run(command: Command) {
  match command {
    :boat(number) => session.choose_next_end(number)
    :let_go => session.let_go()
    :wave => session.let_wave_come()
    :undo => session.undo()
    :redo => session.redo()
    :restart => session.restart()
    :hint => hint.ask()
    :lookout => lookout.toggle()
    :go_back => lookout.go_back()
    :map => @overlay = :map
    :help => @overlay = :help
  }

  // The focus follows the rope, so that Enter lets the wave come.
  if command is :boat(_) and session.chosen is some(hold) { Window.focus(ends.id_of(hold)) }
  if command is :hint { follow_hint() }
}

action follow_hint() {
  skip if running

  await until not hint.is_seeking
  if hint.advised_end is some(hold) { Window.focus(ends.id_of(hold)) }
}
