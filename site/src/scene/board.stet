// The whole picture, in layers from the sea bed up.
import ../session
import ./ends { Ends }
import ./pirogue { Pirogue }
import ./pose
import ./shore { Obstacle, Place, SeaAndSand }
import ./village { Village }

// What moves has a picture of its own, so that the scenery isn't painted again for each frame.
pub view Board() {
  live start = session.game.puzzle.start

  <div class="board">
    <svg viewBox="0 0 900 1100" aria-hidden="true">
      <SeaAndSand shoreline={@start.beach.shoreline}/>
      <Village/>
      for number, boat in @start.boats key number {
        <Place
          number={number}
          column={boat.place}
          first_dry_row={@start.beach.shoreline[boat.place]}
        />
      }
    </svg>
    <svg class="moving" viewBox="0 0 900 1100" aria-hidden="true">
      for i, area in @start.beach.obstacles key i { <Obstacle beach={@start.beach} area={area}/> }
      for number, boat in session.bay.boats key number {
        <Pirogue number={number} length={boat.length} at={pose.at_rest(boat)}/>
      }
    </svg>
    <Ends/>
  </div>
}
