import icons { Icon }
import ./panels/briefing { Briefing, Heading }
import ./panels/coast { CoastMap }
import ./panels/controls { Controls }
import ./panels/forecast { Forecast }
import ./panels/result { Result }
import ./scene/board { Board }

view Page() {
  var shows_map = false

  <main class="game light">
    <div class="panel about">
      <header class="masthead">
        <Heading/>
        <nav aria-label="Game">
          <button aria-label="The coast" on.click={@shows_map = true}>
            <Icon name={icons.map}/><span class="caption">"The coast"</span>
          </button>
        </nav>
      </header>
      <div class="notes"><Briefing/></div>
    </div>
    <Board><Result on.open_map={@shows_map = true}/></Board>
    <div class="panel helm">
      <div class="tide"><Forecast/></div>
      <div class="orders"><Controls/></div>
    </div>
    if @shows_map { <CoastMap on.close={@shows_map = false}/> }
  </main>
}
