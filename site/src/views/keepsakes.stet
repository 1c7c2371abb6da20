// Ways to keep an escape: as a picture, or as a link on which a friend can name the habits.
import browser
import icons { Icon }
import widgets/toasts
import ./poster
import ../address
import ../rules/quiz { Quiz }
import ../rules/run { Run }

pub view Keepsakes(escape: Run, quiz: Quiz) {
  <button class="ghost small" on.click={save_drawing(escape, quiz)}>
    <Icon name={icons.download}/> "Save drawing"
  </button>
  <button class="ghost small" on.click={await copy_link(escape)}>
    <Icon name={icons.link}/> "Copy link"
  </button>
}

fn save_drawing(escape: Run, quiz: Quiz) {
  drawing = document.get_element_by_id("drawing") else panic("the drawing is beside this button")
  text = poster.svg(drawing.inner_html, escape, quiz)
  Files.download(File([text], "{poster.title(escape)}.svg"))
}

fn copy_link(escape: Run) {
  if await Clipboard.write(address.link_to(escape)) {
    toasts.show("Copied. Whoever opens it can try to name the habits.", kind: :success)
  } else {
    toasts.show("This browser wouldn't copy the link.", kind: :error)
  }
}
