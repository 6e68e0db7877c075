// The whole picture, in layers from the sea bed up.
import ../rules/bay { Bay }
import ./pirogue { Pirogue }
import ./pose
import ./shore { Obstacle, Place, SeaAndSand }
import ./village { Village }

pub view Board(bay: Bay) {
  <div class="board">
    <svg viewBox="0 0 900 1100" aria-hidden="true">
      <SeaAndSand shoreline={bay.beach.shoreline}/>
      <Village/>
      for number, boat in bay.boats key number {
        <Place number={number} column={boat.place} first_dry_row={bay.beach.shoreline[boat.place]}/>
      }
      for i, area in bay.beach.obstacles key i { <Obstacle beach={bay.beach} area={area}/> }
      for number, boat in bay.boats key number {
        <Pirogue number={number} length={boat.length} at={pose.at_rest(boat)}/>
      }
    </svg>
  </div>
}
