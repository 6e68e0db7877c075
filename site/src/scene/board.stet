// The whole picture, in layers from the sea bed up.
import ../breaking
import ../session
import ./crew { Crew }
import ./ends { Ends }
import ./pirogue { Pirogue }
import ./pose
import ./preview { Ghosts, Sweep }
import ./shore { Obstacle, Place, SeaAndSand }
import ./surf { Surf }
import ./village { Village }

// The children are laid over the picture.
pub view Board(children: view()) {
  <div class="bay"><Picture/>children()</div>
}

// What moves has layers of its own, so that the scenery isn't painted again for each frame.
view Picture() {
  live beach = session.game.puzzle.start.beach
  live hold = breaking.passage?.hold else session.chosen
  live held_end = @hold.map(held => pose.middle(session.bay.boats[held.boat].end(held.end)))

  <div class="board">
    <svg viewBox="0 0 900 1100" aria-hidden="true">
      <SeaAndSand shoreline={@beach.shoreline}/>
      for number, boat in session.bay.boats key number {
        <Place
          number={number}
          column={boat.place}
          first_dry_row={@beach.shoreline[boat.place]}
          is_filled={@beach.is_home(boat)}
        />
      }
    </svg>
    <svg class="moving" viewBox="0 0 900 1100" aria-hidden="true">
      if breaking.passage is some(passage) {
        <Surf of={passage.wave} progress={breaking.progress}/>
      }
    </svg>
    <svg viewBox="0 0 900 1100" aria-hidden="true">
      <Village/>
      for i, area in @beach.obstacles key i { <Obstacle beach={@beach} area={area}/> }
    </svg>
    <svg class="moving" viewBox="0 0 900 1100" aria-hidden="true">
      if session.preview is some(passage) { <Sweep passage={passage}/> }
      for number, boat in session.bay.boats key number {
        <Pirogue
          number={number}
          length={boat.length}
          at={session.drawn.poses[number]}
          is_bobbing={@hold?.boat != number and not @beach.grounds(boat)}
        />
      }
      if session.preview is some(passage) { <Ghosts passage={passage}/> }
      <Crew held={@held_end} is_hauling={breaking.is_under_way}/>
    </svg>
    <Ends/>
  </div>
}
