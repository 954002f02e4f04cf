// The controls for loading a belt and sending it.
import icons { Icon }
import ./conveyor
import ./habits { Dish }
import ./sushi { PlateIcon }

pub view Kitchen() {
  <div class="kitchen">
    <div class="dishes" role="group" aria-label="Dishes">
      for dish in Dish.all {
        <button
          class="dish"
          aria-label="Add {dish.label}"
          disabled={not conveyor.can_load}
          on.click={conveyor.load(dish)}
        >
          <PlateIcon place={dish}/>
          <span>{dish.label}</span>
        </button>
      }
    </div>
    <button class="ghost" disabled={not conveyor.can_clear} on.click={conveyor.clear()}>
      "Clear"
    </button>
    <button
      class="primary send"
      disabled={not conveyor.can_send and not conveyor.is_moving}
      on.click={conveyor.press_send_button()}
    >
      if conveyor.is_moving {
        <Icon name={icons.fast_forward}/>"Hurry it along"
      } else {
        <Icon name={icons.concierge_bell}/>"Send the belt"
      }
    </button>
    if conveyor.can_call_back {
      <button class="call-back" on.click={conveyor.call_back()}>
        <Icon name={icons.undo_2}/>"Call it back"
      </button>
    }
  </div>
}
