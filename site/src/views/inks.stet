// The colors that the page shares with a saved drawing. The file can't use the style sheets, so the
// colors are here, and `Page` hands them to the sheets as variables.
import ../rules/runners { Breed }

pub const paper = "#fffcf3"
pub const rule_ink = "#e2d6ba"
pub const fox_ink = "#e0501b"

pub table ink(breed: Breed) -> Literal {
  :greyhound => "#2468c0"
  :dalmatian => "#33303c"
  :poodle    => "#c9347f"
  :corgi     => "#a36f00"
}
