// How a link carries an escape in its address.
import browser
import router
import ./rules/run { Run }
import ./rules/share

const parameter = "escape"

pub fn link_to(escape: Run) -> Text {
  "{window.location.origin}/?{parameter}={share.encode(escape)}"
}

// This is none unless the page was opened by a link. The code may be damaged.
pub fn code() -> Text? { router.query(parameter) }

// A reload would open the link again, and not what the player has gone on to.
pub fn clear() {
  if code() is not none { router.replace("/") }
}
