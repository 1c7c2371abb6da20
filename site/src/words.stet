// Wording that several parts of the page share.
import ./rules/park { Course }
import ./rules/run { Run }
import ./rules/runners { Habit, Runner, ticks_per_second }

pub const lines_and_rings =
  "Fine lines join a dog to its target, and a ring marks a change of target."

pub table habit_name(habit: Habit) -> Str {
  :straight => "Runs straight"
  :lead     => "Aims ahead"
  :cut_off  => "Cuts off"
  :mimic    => "Copies"
}

pub table habit_denied(habit: Habit) -> Str {
  :straight => "Doesn't run straight"
  :lead     => "Doesn't aim ahead"
  :cut_off  => "Doesn't cut off"
  :mimic    => "Doesn't copy"
}

pub table habit_sign(habit: Habit) -> Str {
  :straight => "Its nose points right at its target."
  :lead     => "It heads for where its target will be."
  :cut_off  => "It gets between its target and the next gate."
  :mimic    => "It runs the same way as whoever is closest."
}

pub fn runner_name(runner: Runner) -> Text {
  match runner {
    :fox => "you"
    :dog(breed) => breed.dog_name
  }
}

pub fn gate_name(course: Course, index: Int) -> Text {
  if index == course.gates.size - 1 { "Out" } else { "{index + 1}" }
}

pub data Figure { key label: Text, value: Text }

pub fn figures(run: Run) -> List<Figure> {
  [
    Figure { label: "Time", value: seconds(run.chase.ticks) },
    Figure { label: "Brushes", value: "{run.brushes()}" },
    Figure { label: "Longest spiral", value: seconds(run.longest_spiral) },
  ]
}

// This rounds down, so that a spiral that fell just short doesn't look long enough.
pub fn seconds(ticks: Size) -> Text {
  tenths = ticks * 10 / ticks_per_second
  "{tenths / 10}.{tenths % 10} s"
}

expect seconds(119) == "2.9 s" and seconds(120) == "3.0 s"
