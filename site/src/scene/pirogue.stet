// A pirogue seen from above. It's drawn pointing right, with the middle of its stern's square at
// the origin, and no part of it is more than 46 units from the line between its two ends.
import ../fleet
import ./pose { Pose }

// From the middle of the stern's square to the middle of the bow's.
fn span(length: Int) -> Int { (length - 1) * 100 }

// The edge of the hull, or a line that runs `inset` units inside it.
pub fn outline(length: Int, inset: Int = 0) -> Text {
  (back, tip) = (inset - 34, span(length) + 46 - inset * 3)
  (transom, beam) = (20 - inset * 2 / 3, 34 - inset)
  (hip, shoulder) = (25, span(length) - 65)
  "M {back} {-transom} Q -10 {-beam} {hip} {-beam} H {shoulder} Q {shoulder + 50} {-beam} {tip} 0"
    + " Q {shoulder + 50} {beam} {shoulder} {beam} H {hip} Q -10 {beam} {back} {transom} Z"
}

pub view Pirogue(number: Size, length: Int, at: Pose, is_bobbing: Bool = false) {
  live livery = fleet.livery(number)

  <g class="pirogue" data-number={number + 1} transform={at.transform()}>
    <g class.bobbing={is_bobbing} style.animation-delay="{number * -700}ms">
      <Hull length={length} color={@livery.color} trim={@livery.trim}/>
      <Catch length={length}/>
    </g>
    <g transform="translate({span(length) / 2 - 4} 0) rotate({-at.degrees})">
      <circle class="badge-disc" r="20" fill={@livery.color}/>
      <text class="badge-number" y="9" fill={@livery.ink}>"{number + 1}"</text>
    </g>
  </g>
}

pub view Hull(length: Int, color: Literal, trim: Literal) {
  live bow = span(length)

  <path class="shade" d={outline(length)}/>
  <rect class="motor" x="-45" y="-9" width="20" height="18" rx="5"/>
  <path class="planking" d={outline(length)} fill={color}/>
  <path class="band" d={outline(length, 7)}/>
  <path class="band-pattern" d={outline(length, 7)} stroke={trim}/>
  <path class="hold" d={outline(length, 14)} fill={color}/>
  <path class="hold-shade" d={outline(length, 14)}/>
  for x in 18..@bow - 40 by 48 { <rect class="thwart" x={x} y="-20" width="9" height="40"/> }

  // The bright foredeck tells the bow from the stern at a glance.
  <path
    class="foredeck"
    d="M {@bow - 22} -23 Q {@bow + 8} -17 {@bow + 44} 0 Q {@bow + 8} 17 {@bow - 22} 23 L {@bow - 12} 0 Z"
  />
  <path class="chevron" d="M {@bow - 9} -14 l 11 14 l -11 14" stroke={color}/>
  <path class="chevron" d="M {@bow + 7} -9 l 9 9 l -9 9" stroke={trim}/>
}

// The longer boats have room for a net, and for fish.
view Catch(length: Int) {
  if length >= 3 {
    <ellipse class="net" cx="47" rx="19" ry="15"/>
    <ellipse class="floats" cx="47" rx="13" ry="9"/>
    for y in [-10, 0, 10] {
      <path
        class="fish"
        d="M {span(length) - 72 + y.abs() / 2} {y} l -6 -4 v 8 z q 14 -9 28 0 q -14 9 -28 0"
      />
    }
  }
}
