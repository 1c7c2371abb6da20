// Small diagrams of the four habits, and of a brush.
import ./animals
import ../picture
import ../rules/runners { Habit }
import ../words

pub view HabitGuide() {
  <ul class="habits">
    for habit in Habit.all {
      <li>
        <HabitDiagram habit={habit}/>
        <b>{words.habit_name(habit)}</b>
        <small>{words.habit_sign(habit)}</small>
      </li>
    }
  </ul>
}

// The fox is at (48, 12), running east. The dog starts at (22, 42), and this is where it aims.
table aim_in_diagram(habit: Habit) -> (F64, F64) {
  :straight => (42.0, 19.0)
  :lead     => (82.0, 16.0)
  :cut_off  => (80.0, 27.0)
  :mimic    => (66.0, 42.0)
}

view HabitDiagram(habit: Habit) {
  (x, y) = aim_in_diagram(habit)

  <svg viewBox="0 0 130 52" aria-hidden="true">
    if habit == :cut_off {
      <path class="plan" d="M 48 12 L 118 38"/>
      <path class="posts" d="M 122 28 h .1 M 115 47 h .1"/>
    } else {
      <path class="plan" d="M 48 12 H 92"/>
    }
    <path class="fox-line" d="M 14 12 H 48"/>
    <circle class="fox-dot" cx="48" cy="12" r="5"/>
    <path class="dog-line" d="M 22 42 L {x} {y}"/>
    <path
      class="dog-line"
      d="M -6 -4 L 0 0 L -6 4"
      transform="translate({x} {y}) rotate({(y - 42.0).atan2(x - 22.0).to_degrees()})"
    />
    <circle class="dog-dot" cx="22" cy="42" r="5"/>
  </svg>
}

pub view BrushDiagram() {
  <svg
    class="brush"
    viewBox="0 0 340 116"
    role="img"
    aria-label="The fox runs across the fan in front of a dog, which then chases another dog."
  >
    <g transform="translate(46 56)">
      <path class="fan" d={picture.fan()}/>
      <animals.Dog breed={:dalmatian}/>
    </g>
    <path class="plan" d="M 150 108 Q 96 112 96 70"/>
    <g transform="translate(96 50) rotate(-90)"><animals.Fox/></g>
    <path class="dog-line" d="M 152 58 h 26 m -7 -6 l 7 6 l -7 6"/>
    <g transform="translate(262 58)">
      <g class="whirl">
        <circle r="38"/>
        <g transform="translate(0 -38)"><animals.Dog breed={:dalmatian}/></g>
        <g transform="translate(0 38) rotate(180)"><animals.Dog breed={:corgi}/></g>
      </g>
    </g>
  </svg>
}
