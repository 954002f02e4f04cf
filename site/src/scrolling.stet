// A page that gets too short for where it's scrolled to jumps back, and takes its buttons out from
// under the pointer. So it can be held at its length, with spare room at its foot.
import browser

// The page stays long enough to be scrolled this far down.
pub var held_at = 0.0

// Call this along with a change that may shorten the page.
pub fn hold_still() { @held_at = window.scroll_y }

task give_back_spare_room {
  run while @held_at > 0.0

  loop {
    await Window.wait_for(["scroll"])
    @held_at = min(@held_at, window.scroll_y)
  }
}
