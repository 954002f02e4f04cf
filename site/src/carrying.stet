// Dragging a card from the hand to a seat, or from one seat to another.
import browser
import page
import extra/sortable/dragging
import ./faces { FaceIcon }
import ./habits { Habit }
import ./play

var held: Habit? = none

// The seat that the held card is over.
pub var target: Size? = none

live drag = dragging.drag<Habit>(
  on.lift: lift(value),
  on.follow: aim(),
  on.drop: put_down(),
  on.cancel: let_go(),
)

task let_go_for_each_puzzle {
  restart on play.booking

  @drag.stop()
  let_go()
}

task scroll_near_edges {
  run while @is_carrying

  var last_frame = await Window.next_frame()
  loop {
    now = await Window.next_frame()
    @drag.scroll_near_edges(document.body, now - last_frame)
    last_frame = now

    // The seats may have moved under a pointer that's still.
    aim()
  }
}

pub fn press(habit: Habit, event: PointerEvent) {
  if play.is_playing { @drag.begin(habit, event.handle) }
}

pub live is_carrying = @held is not none

fn lift(habit: Habit) {
  @held = habit

  // Without this, a card that's put back where it was would also be clicked.
  @drag.capture_in(document.body)
}

fn aim() {
  pointer = page.Rect { x: @drag.pointer.x, y: @drag.pointer.y, width: 1.0, height: 1.0 }
  @target = none
  for seat in 0..play.guess.seats.size {
    if page.rect(".seat:nth-child({seat + 1})") is some(box) and box.overlaps(pointer) {
      @target = seat
    }
  }
}

fn put_down() {
  aim()
  if @held is some(habit) and @target is some(seat) { play.place(habit, seat) }
  let_go()
}

fn let_go() {
  @held = none
  @target = none
}

pub view CarriedCard() {
  habit = @held else return

  <div class="carried" style.left="{@drag.pointer.x}px" style.top="{@drag.pointer.y}px">
    <FaceIcon habit={habit}/>
  </div>
}
