// Marks for what the player knows or guesses about a dog. Each is drawn in that dog's ink.
import ../picture
import ../rules/geometry { Point }

pub view Aim(point: Point) {
  <g class="aim" transform={picture.at(point)}>
    <circle r="9"/>
    <path d="M -14 0 H 14 M 0 -14 V 14"/>
  </g>
}

pub view GuessedAim(point: Point) {
  <g class="guessed-aim" transform={picture.at(point)}>
    <circle r="14"/>
    <path d="M 0 0 h .1"/>
    <text y="-22">"Guess"</text>
  </g>
}

// An outfoxed dog sees stars.
pub view Stars(around: Point) {
  <g class="stars" transform={picture.at(around)}>
    <circle r="30"/>
    for angle in 0..360 by 72 {
      <path
        d="M 0 -10 L 3 -4 L 9.5 -3 L 5 1.5 L 6 8 L 0 5 L -6 8 L -5 1.5 L -9.5 -3 L -3 -4 Z"
        transform="rotate({angle}) translate(0 -30)"
      />
    }
  </g>
}
