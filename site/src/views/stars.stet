import icons { Icon }

pub view StarRow(stars: Int) {
  <span role="img" aria-label="{stars} of 3 stars" class="stars">
    for star in 1..=3 {
      <span class.earned={star <= stars}><Icon name={icons.star}/></span>
    }
  </span>
}
