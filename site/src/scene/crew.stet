// The hauling crew, seen from above, and their rope.
import ./pose { Point }

table Shirt | color: Literal {
  indigo    | "#2b3f9e"
  white     | "#fffaf0"
  orange    | "#f07818"
  green     | "#15803d"
}

const front_of_line = 925

// The crew stands between two columns, where it's clear of the boats that have landed.
fn stand_for(held: Point) -> F64 {
  held.x + if held.x < 500.0 { 50.0 } else { -50.0 }
}

pub view Crew(held: Point?, is_hauling: Bool) {
  // With no rope out, they wait where they last stood.
  var stand = 400.0

  task walk_over {
    restart on held

    if held is some(end) { @stand = stand_for(end) }
  }

  if held is some(end) {
    line = "M {stand_for(end)} {front_of_line - 25} L {end.x} {end.y}"
    <g class="line" key={line}>
      <path class="rope-edge" d={line} pathLength="1"/>
      <path class="rope" d={line} pathLength="1"/>
      <circle class="knot" cx={end.x} cy={end.y} r="13"/>
    </g>
  }
  <g class="crew" class.hauling={is_hauling} style.translate="{@stand}px {front_of_line}px">
    <path class="rope-edge" d="M 0 -25 V 150 q 0 16 14 14"/>
    <path class="rope" d="M 0 -25 V 150 q 0 16 14 14"/>
    for i, shirt in Shirt.all key i {
      <g transform="translate({if i % 2 == 0 { -5 } else { 5 }} {i * 44 + 6})">
        <Hauler shirt={shirt} has_hat={i % 2 == 1}/>
      </g>
    }
  </g>
}

view Hauler(shirt: Shirt, has_hat: Bool) {
  <g class="hauler">
    <path class="arms" d="M -16 0 Q -15 -17 0 -23 M 16 0 Q 15 -12 0 -16"/>
    <ellipse class="shoulders" rx="21" ry="11" fill={shirt.color}/>
    if has_hat {
      <circle class="brim" cy="2" r="13"/>
      <circle class="brim" cy="2" r="6"/>
    } else {
      <circle class="head" cy="1" r="9"/>
    }
  </g>
}
