// Keeps a running chase in view. sight.css makes it fit the window and stops the player from
// scrolling, and this deals with a resize, a zoom or the focus, which can still hide it.
import page { Rect }
import ../game
import ../layout { Layout }

const section_id = "play"

// Whether that's why the chase is paused.
pub var was_out_of_view = false

// `parts` selects the children that have to be seen whole.
pub view KeptInView(parts: List<Text>, children: view()) {
  task keep_in_view {
    run while game.phase == :running

    @was_out_of_view = false
    Window.scroll_into_view(section_id)
    loop {
      _ = await Window.next_frame()
      if are_in_view(parts) { continue }
      Window.scroll_into_view(section_id)
      await next_draw()
      if not are_in_view(parts) { break }
    }

    @was_out_of_view = true
    game.pause()
  }

  <section id={section_id} class.running={game.phase == :running}>children()</section>
}

fn are_in_view(parts: List<Text>) -> Bool {
  survey = Layout.survey(parts)
  survey.boxes.all(found => found is some(box) and is_seen_whole(box, survey.seen))
}

// A browser scrolls by whole pixels, so a box that it has brought into view may still be a fraction
// of one outside.
fn is_seen_whole(box: Rect, seen: Rect) -> Bool {
  (x, y) = (box.x - seen.x, box.y - seen.y)
  min(x, y) > -1.0 and x + box.width < seen.width + 1.0 and y + box.height < seen.height + 1.0
}
