// Wording that several parts of the page share.
import ./rules/runners { Habit, Runner }

pub table habit_name(habit: Habit) -> Str {
  :straight => "Runs straight"
  :lead     => "Aims ahead"
  :cut_off  => "Cuts off"
  :mimic    => "Copies"
}

pub table habit_sign(habit: Habit) -> Str {
  :straight => "Its nose points right at its target."
  :lead     => "It heads for where its target will be."
  :cut_off  => "It gets between its target and the next gate."
  :mimic    => "It runs the same way as whoever is closest."
}

pub fn runner_name(runner: Runner) -> Text {
  match runner {
    :fox => "you"
    :dog(breed) => breed.dog_name
  }
}
