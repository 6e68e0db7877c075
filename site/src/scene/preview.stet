// What the next wave would do: the room that the swing needs, and where each boat would end up.
import ../fleet
import ../rules/beach { Beach }
import ../rules/boat { Boat }
import ../rules/wave { Passage }
import ./motion
import ./pirogue
import ./pose

// This goes under the boats.
pub view Sweep(passage: Passage) {
  live boat = passage.before.boats[passage.hold.boat]
  live block = @boat.sweep(passage.hold.end, passage.wave.lean)
  live has_room = passage.before.can_swing(passage.hold, passage.wave.lean)

  if passage.before.beach.is_home(@boat) { return }
  <g class="sweep" class.blocked={not @has_room}>
    <rect
      x={@block.left * 100 + 3}
      y={@block.top * 100 + 3}
      width={@boat.length * 100 - 6}
      height={@boat.length * 100 - 6}
      rx="14"
    />
    <SwingArrow passage={passage} has_room={@has_room}/>
  </g>
}

// It's drawn for a free end that starts to the right of the rope and turns clockwise, and then
// turned and mirrored to fit.
view SwingArrow(passage: Passage, has_room: Bool) {
  live boat = passage.before.boats[passage.hold.boat]
  live end = passage.hold.end
  live pivot = pose.middle(@boat.end(@end))
  live facing = pose.degrees(if @end == :stern { @boat.heading } else { @boat.heading.opposite })
  live mirror = motion.quarter_turn(@boat, @boat.swung(@end, passage.wave.lean)) / 90.0
  live radius = (@boat.length - 1) * 100 + 12

  <g transform="translate({@pivot.x} {@pivot.y}) rotate({@facing}) scale(1 {@mirror})">
    if has_room {
      <path class="arc" d="M {@radius} 36 Q {@radius - 12} {@radius - 12} 48 {@radius}"/>
      <path class="arc" d="M 64 {@radius - 17} L 46 {@radius} L 66 {@radius + 14}"/>
    } else {
      <path
        class="arc"
        d="M {@radius * 3 / 4 - 17} {@radius * 3 / 4 - 17} l 34 34 m 0 -34 l -34 34"
      />
    }
  </g>
}

// These go over the boats, since a boat often ends up on part of where it is now.
pub view Ghosts(passage: Passage) {
  for number, boat in passage.after.boats key number {
    if boat != passage.before.boats[number] {
      <Ghost number={number} boat={boat} beach={passage.after.beach}/>
    }
  }
}

view Ghost(number: Size, boat: Boat, beach: Beach) {
  live bow = pose.middle(boat.end(:bow))

  <g class="ghost-boat" data-number={number + 1} transform={pose.at_rest(boat).transform()}>
    <path class="halo" d={pirogue.outline(boat.length)}/>
    <path class="shape" d={pirogue.outline(boat.length)} fill={fleet.livery(number).color}/>
  </g>
  if beach.grounds(boat) {
    <g class="verdict" class.home={beach.is_home(boat)} transform="translate({@bow.x} {@bow.y})">
      <circle r="22"/>
      <path
        d={if beach.is_home(boat) { "M -10 1 l 7 7 l 13 -15" } else { "M 0 -11 v 12 m 0 10 v 0.1" }}
      />
    </g>
  }
}
