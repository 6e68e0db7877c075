// The whole picture, in layers from the sea bed up.
import ../rules/boat { Boat }
import ../session
import ./crew { Crew }
import ./ends { Ends }
import ./motion
import ./pirogue { Pirogue }
import ./pose { Pose }
import ./preview { Ghosts, Sweep }
import ./shore { Obstacle, Place, SeaAndSand }
import ./surf { Surf }
import ./village { Village }

// What moves has layers of its own, so that the scenery isn't painted again for each frame.
pub view Board(children: view()) {
  live beach = session.game.puzzle.start.beach
  live hold = session.breaking?.hold else session.chosen
  live held_end = @hold.map(held => pose.middle(session.bay.boats[held.boat].end(held.end)))

  <div class="board">
    <svg viewBox="0 0 900 1100" aria-hidden="true">
      <SeaAndSand shoreline={@beach.shoreline}/>
      for number, boat in session.bay.boats key number {
        <Place
          number={number}
          column={boat.place}
          first_dry_row={@beach.shoreline[boat.place]}
          is_filled={@beach.is_home(boat)}
        />
      }
    </svg>
    <svg class="moving" viewBox="0 0 900 1100" aria-hidden="true">
      if session.breaking is some(passage) { <Surf of={passage.wave} progress={session.progress}/> }
    </svg>
    <svg viewBox="0 0 900 1100" aria-hidden="true">
      <Village/>
      for i, area in @beach.obstacles key i { <Obstacle beach={@beach} area={area}/> }
    </svg>
    <svg class="moving" viewBox="0 0 900 1100" aria-hidden="true">
      if session.preview is some(passage) { <Sweep passage={passage}/> }
      for number, boat in session.bay.boats key number {
        <Pirogue
          number={number}
          length={boat.length}
          at={pose_of(number, boat)}
          is_bobbing={@hold?.boat != number and not @beach.grounds(boat)}
        />
      }
      if session.preview is some(passage) { <Ghosts passage={passage}/> }
      <Crew held={@held_end} is_hauling={session.breaking is not none}/>
    </svg>
    <Ends/>
    children()
  </div>
}

fn pose_of(number: Size, boat: Boat) -> Pose {
  passage = session.breaking else return pose.at_rest(boat)
  motion.pose_during(passage, number, session.progress)
}
