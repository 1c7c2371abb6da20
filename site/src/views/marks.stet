// Marks for what the player knows or guesses about a dog. Each is drawn in that dog's ink.
import ../picture
import ../rules/geometry { Point }

pub view GuessedAim(point: Point) {
  <g class="guessed-aim" transform={picture.at(point)}>
    <circle r="14"/>
    <path d="M 0 0 h .1"/>
    <text y="-22">"Guess"</text>
  </g>
}
