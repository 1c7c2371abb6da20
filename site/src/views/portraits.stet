// The dogs' faces, for their cards.
import ../rules/runners { Breed }

pub view Portrait(breed: Breed) {
  <svg class="portrait" viewBox="-30 -30 60 60" aria-hidden="true">
    <circle class="backdrop" r="28.5"/>
    match breed {
      :greyhound => {
        <path class="trim" d="M -7 -18 Q -20 -24 -23 -8 L -10 -8 M 7 -18 Q 20 -24 23 -8 L 10 -8"/>
        <path
          class="coat"
          d="M -12 -8 C -12 -24 12 -24 12 -8 Q 8 6 6 18 Q 0 25 -6 18 Q -8 6 -12 -8"
        />
        <path class="white" d="M 0 -14 L 4.5 18 Q 0 23 -4.5 18 Z"/>
      }
      :dalmatian => {
        <path class="coat" d="M -15 -6 C -16 -25 16 -25 15 -6 C 15 28 -15 28 -15 -6"/>
        <path
          class="dark"
          d="M -10 -18 C -27 -19 -27 4 -19 7 Q -12 -2 -10 -18 M 10 -18 C 27 -19 27 4 19 7 Q 12 -2 10 -18"
        />
        <path class="spots" d="M -3 -14 h .1 M 4 -12 h .1 M 9 4 h .1 M -9 6 h .1"/>
      }
      :poodle => {
        <path class="white" d="M -12 -10 H 12 C 13 31 -13 31 -12 -10"/>
        for x in [-17, 17] {
          for y in [-3, 8] { <circle class="coat" cx={x} cy={y} r="7.5"/> }
        }
        <path
          class="coat"
          d="M -10 -9 a 6 6 0 0 1 2 -12 a 9 9 0 0 1 16 0 a 6 6 0 0 1 2 12 q -10 -3 -20 0"
        />
      }
      :corgi => {
        <path
          class="coat"
          d="M -18 -3 Q -25 -18 -19 -27 Q -7 -23 -4 -11 M 18 -3 Q 25 -18 19 -27 Q 7 -23 4 -11"
        />
        <path class="tongue" d="M -16 -8 L -17 -21 L -8 -11 M 16 -8 L 17 -21 L 8 -11"/>
        <ellipse class="coat" cy="3" rx="19" ry="17"/>
        <path class="white" d="M 0 -13 Q 2 2 10 7 C 14 24 -14 24 -10 7 Q -2 2 0 -13"/>
      }
    }
    for x in [-6, 6] { <circle class="dark" cx={x} cy="-4" r="2"/> }
    <path class="tongue" d="M -2.5 15 v 5 a 2.5 2.5 0 0 0 5 0 v -5"/>
    <ellipse class="dark" cy="9" rx="3.6" ry="2.7"/>
    <path class="mouth" d="M -5 14 q 3 3 5 -1 q 2 4 5 1"/>
  </svg>
}
