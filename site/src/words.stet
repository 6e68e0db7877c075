// The game's positions and moves, put into words.
import ./fleet
import ./rules/bay { Hold }
import ./rules/beach { Beach }
import ./rules/boat { Boat, Direction }
import ./rules/wave { Wave }

pub fn hold(hold: Hold) -> Text { "{fleet.name(hold.boat)}'s {hold.end.name}" }

pub fn wave(wave: Wave) -> Text { "Strength {wave.strength}, leaning {wave.lean.name}" }

pub fn condition(beach: Beach, boat: Boat) -> Str {
  if beach.is_home(boat) { "Home" } else if beach.grounds(boat) { "Stranded" } else { "Afloat" }
}

// All that the picture shows of one boat, for someone who can't see it.
pub fn whereabouts(boat: Boat) -> Text {
  bow = boat.end(:bow)
  "{boat.length} squares long, with her bow in column {bow.column + 1}, row {bow.row + 1}, "
    + "pointing {pointing(boat.heading)}. Her place is column {boat.place + 1}."
}

table pointing(heading: Direction) -> Str {
  :shore => "to the beach"
  :sea   => "out to sea"
  :left  => "left"
  :right => "right"
}
