// Ways to keep an escape: as a picture, or as a link on which a friend can name the habits.
import browser
import icons { Icon }
import widgets/toasts
import ../rules/run { Run }
import ../rules/share

pub view Keepsakes(escape: Run) {
  <button class="ghost small" on.click={save_drawing(escape)}>
    <Icon name={icons.download}/> "Save drawing"
  </button>
  <button class="ghost small" on.click={await copy_link(escape)}>
    <Icon name={icons.link}/> "Copy link"
  </button>
}

fn save_drawing(escape: Run) {
  drawing = document.get_element_by_id("drawing") else panic("the drawing is beside this button")
  text = XMLSerializer().serialize_to_string(drawing)
  Files.download(File([text], "Escape from {escape.chase.park.title}.svg"))
}

fn copy_link(escape: Run) {
  link = "{window.location.origin}/?escape={share.encode(escape)}"
  if await Clipboard.write(link) {
    toasts.show("Copied. Whoever opens it can try to name the habits.", kind: :success)
  } else {
    toasts.show("This browser wouldn't copy the link.", kind: :error)
  }
}
