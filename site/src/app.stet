import ./panels/briefing { Briefing, Heading }
import ./panels/controls { Controls }
import ./panels/forecast { Forecast }
import ./panels/result { Result }
import ./scene/board { Board }

view Page() {
  <main class="game light">
    <div class="panel about">
      <header class="masthead"><Heading/></header>
      <div class="notes"><Briefing/></div>
    </div>
    <Board><Result/></Board>
    <div class="panel helm">
      <div class="tide"><Forecast/></div>
      <div class="orders"><Controls/></div>
    </div>
  </main>
}
