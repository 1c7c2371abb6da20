// The animals as they're seen from above, at the origin and facing east.
import ../rules/runners { Breed }

pub view Fox() {
  <g class="animal fox-coat">
    <ellipse class="shadow" cx="-3" cy="3" rx="24" ry="10"/>
    <Legs reach={10}/>
    <g class="tail">
      <path class="coat" d="M -10 0 Q -22 -13 -40 0 Q -22 13 -10 0"/>
      <path
        class="white"
        d="M -41 0 Q -36 -4 -30 -5.5 l -2 3 l 3 2.5 l -3 2.5 l 2 3 Q -36 4 -41 0"
      />
    </g>
    <ellipse class="coat" rx="14" ry="7"/>
    <circle class="ball" cx="27" r="6"/>
    <path class="seam" d="M 25 -5.5 q 5 5.5 0 11"/>
    <path class="white" d="M 10 -9 L 24 -1.5 V 1.5 L 10 9 Z"/>
    <path class="coat" d="M 7 -7 Q 15 -7 24 0 Q 15 7 7 7 Z"/>
    <path class="dark" d="M 12 -4 L 4 -12 L 6 -3 Z M 12 4 L 4 12 L 6 3 Z"/>
    <circle class="dark" cx="23.5" r="1.7"/>
  </g>
}

pub view Dog(breed: Breed) {
  <g class="animal {breed.name}">
    <ellipse class="shadow" cy="3" rx="23" ry="11"/>
    match breed {
      :greyhound => <Greyhound/>
      :dalmatian => <Dalmatian/>
      :poodle => <Poodle/>
      :corgi => <Corgi/>
    }
    <path class="collar" d="M 8 -5.5 q -2 5.5 0 11"/>
    <circle class="dark" cx="26" r="2"/>
  </g>
}

view Legs(reach: Int) {
  <path class="legs" d="M 6 -4 l {reach} -5 M -8 4 l {-reach} 5"/>
  <path class="legs other-pair" d="M 6 4 l {reach} 5 M -8 -4 l {-reach} -5"/>
}

view Greyhound() {
  <Legs reach={15}/>
  <path class="tail thin" d="M -16 0 q -12 -4 -20 2"/>
  <path class="coat" d="M 12 0 C 12 -10 -2 -7 -8 -4 C -23 -10 -23 10 -8 4 C -2 7 12 10 12 0"/>
  <path class="coat" d="M 9 0 Q 10 -7 26 -1.5 V 1.5 Q 10 7 9 0"/>
  <path class="trim" d="M 15 -3 L 8 -10 L 10 -3 Z M 15 3 L 8 10 L 10 3 Z"/>
}

view Dalmatian() {
  <Legs reach={12}/>
  <path class="tail thin" d="M -16 0 q -8 3 -15 -2"/>
  <ellipse class="coat" cx="-3" rx="16" ry="8.5"/>
  <path class="spots" d="M -13 -2 h .1 M -8 4 h .1 M -5 -4 h .1 M -1 2 h .1 M 3 -3 h .1"/>
  <ellipse class="coat" cx="17" rx="9.5" ry="5.5"/>
  <ellipse class="dark" cx="13" cy="-6.5" rx="4.5" ry="2.6"/>
  <ellipse class="dark" cx="13" cy="6.5" rx="4.5" ry="2.6"/>
}

view Poodle() {
  <Legs reach={11}/>
  <g class="tail">
    <path class="thin" d="M -14 0 h -11"/>
    <circle class="coat" cx="-27" r="4.5"/>
  </g>
  <ellipse class="trim" cx="6" rx="21" ry="4"/>
  <circle class="coat" cx="-13" r="7"/>
  <circle class="coat" cx="1" r="9.5"/>
  <circle class="coat" cx="13" cy="-7.5" r="4"/>
  <circle class="coat" cx="13" cy="7.5" r="4"/>
  <circle class="coat" cx="15" r="5.5"/>
}

view Corgi() {
  <Legs reach={7}/>
  <circle class="white tail" cx="-18" r="4.5"/>
  <rect class="coat" x="-18" y="-9" width="29" height="18" rx="9"/>
  <ellipse class="white" cx="6" rx="4.5" ry="8"/>
  <path class="trim" d="M 18 -4 L 11 -14 L 10 -3 Z M 18 4 L 11 14 L 10 3 Z"/>
  <ellipse class="coat" cx="17" rx="9" ry="6.5"/>
  <path class="white" d="M 12 0 L 25 -3 V 3 Z"/>
}
