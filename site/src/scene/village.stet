// The rest of the beach, outside the grid. None of it is part of the puzzle.
import ./shore { Neighbor }

// A number below `limit` that looks random, but is always the same for the same `n`.
fn scatter(n: Int, limit: Int) -> Int { ((n * n * 31 + n * 57).floor_mod(101)) % limit }

// The x of the nth spot out from the grid. Negative ones are to its left.
fn beside(n: Int, gap: Int) -> Int {
  if n < 0 { n * gap + 10 } else { 890 + (n + 1) * gap }
}

pub view Village() {
  for n in -14..14 {
    <Neighbor
      x={F64(beside(n, 86) + scatter(n, 12))}
      y={F64(775 + scatter(n + 3, 70))}
      length={3 + scatter(n, 3) / 2}
      paint={n}
    />
  }
  for n in -7..14 {
    x = n * 150 - 10
    y = 1215 + scatter(n, 22)
    match n.floor_mod(4) {
      1 => <Parasol x={x} y={y - 12} is_red={n.floor_mod(8) == 1}/>
      3 => <DryingRack x={x} y={y - 10} turn={scatter(n, 16) - 8}/>
      else => <Palm x={x} y={y + 22} turn={scatter(n, 90)}/>
    }
  }
}

view Palm(x: Int, y: Int, turn: Int) {
  <g transform="translate({x} {y}) rotate({turn})">
    for frond in 0..10 {
      <g transform="rotate({frond * 36}) scale({if frond % 2 == 0 { 1.0 } else { 0.8 }})">
        <path class="frond" class.young={frond % 2 == 1} d="M 0 0 Q 44 -30 88 6 Q 44 8 0 0"/>
        <path class="rib" d="M 0 0 Q 44 -12 84 4"/>
      </g>
    }
    <circle class="nuts" r="7"/>
  </g>
}

view Parasol(x: Int, y: Int, is_red: Bool) {
  <g transform="translate({x} {y})">
    <circle class="shadow" cx="7" cy="8" r="42"/>
    <circle class="canvas" r="42"/>
    <circle class="stripes" class.red={is_red} r="21"/>
    <circle class="nuts" r="4"/>
  </g>
}

view DryingRack(x: Int, y: Int, turn: Int) {
  <g transform="translate({x} {y}) rotate({turn})">
    <rect class="shadow" x="-46" y="-20" width="104" height="56" rx="4"/>
    <rect class="slats" x="-52" y="-28" width="104" height="56" rx="4"/>
    for fish in 0..6 {
      <path
        class="dried-fish"
        d="M {fish * 16 - 40} 12 l -5 8 h 10 z q -11 -16 0 -33 q 11 17 0 33"
      />
    }
  </g>
}
