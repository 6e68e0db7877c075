import icons { Icon }

// Three stars, of which `earned` are filled.
pub view Stars(earned: Int) {
  <span class="stars" role="img" aria-label="{earned} of 3 stars">
    for star in 0..3 {
      <span class.earned={star < earned}><Icon name={icons.star}/></span>
    }
  </span>
}

pub view Pennant() {
  <span class="pennant" role="img" aria-label="Pennant">
    <Icon name={icons.flag_triangle_right}/>
  </span>
}
