// The page's notices, which keep clear of the kitchen's buttons.
import page { Rect }
import widgets/toasts

// The space between the notices and the top or bottom of the window.
const margin = 16.0

// A new notice slides up into its place from this far below.
const slide = 8.0

// Where the list's top is. The newest notice is at the end that's nearer the kitchen.
type Place = corner | above(top: F64) | below(top: F64)

var place = Place.corner

// This measures at each frame, since the list, the page and the window can all move or resize.
task keep_clear {
  loop {
    if not page.exists(".toast") { await Window.wait_for_match(".toast") }
    @place = if page.rect(".toasts") is some(list) and measure_buttons() is some(buttons) {
      place_for(list, buttons, window_height: F64(Window.size().1))
    } else {
      :corner
    }

    _ = await Window.next_frame()
  }
}

// The kitchen and its caption, above which "Call it back" may stand out.
fn measure_buttons() -> Rect? {
  (kitchen, caption) = (try page.rect(".kitchen"), try page.rect(".caption"))
  top = min(caption.y, page.rect(".call-back")?.y else caption.y) - slide
  Rect { ..kitchen, y: top, height: kitchen.y + kitchen.height - top }
}

// The list leaves its corner only if it's in the way there, and then takes the side with more room.
// If even that's too short, the oldest notices run off the window's edge.
fn place_for(list: Rect, buttons: Rect, window_height: F64) -> Place {
  in_corner = Rect { ..list, y: window_height - margin - list.height }
  if not in_corner.overlaps(buttons) { return :corner }
  bottom = buttons.y + buttons.height
  if buttons.y > window_height - bottom {
    :above(min(margin, buttons.y - list.height))
  } else {
    :below(bottom)
  }
}

pub view Notices() {
  <toasts.ToastList
    class.above={@place is :above(_)}
    style.--toasts-inset={match @place {
      :corner => "auto 1rem {margin}px auto"
      :above(top) | :below(top) => "{top}px 1rem auto auto"
    }}
  />
}
