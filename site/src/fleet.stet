// The name and the paint of each boat. A bay's first boat is always Teranga, and so on.

pub table Livery | title: Str | color: Literal | trim: Literal | ink: Literal {
  teranga        | "Teranga"  | "#d92f27"      | "#ffd23f"     | "#ffffff"
  jamm           | "Jàmm"     | "#ffc21a"      | "#15803d"     | "#2a1c05"
  gainde         | "Gaïndé"   | "#15803d"      | "#e8392f"     | "#ffffff"
  fatou          | "Fatou"    | "#8636c4"      | "#ff9f1c"     | "#ffffff"
  ndeye          | "Ndèye"    | "#1d4fd7"      | "#ff6b9a"     | "#ffffff"
}

pub fn livery(boat: Size) -> Livery { Livery.all[boat] }

pub fn name(boat: Size) -> Str { livery(boat).title }
