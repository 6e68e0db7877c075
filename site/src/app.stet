import ./rules/stage { Stage }
import ./scene/board { Board }

view Page() {
  <main class="game light">
    <Board bay={Stage.beach(9).puzzle().start}/>
  </main>
}
