// A hint as it's shown, both by its button and in the notebook.
import icons { Icon }
import ./conveyor
import ./hint { Hint }
import ./play
import ./strips { Strip }
import ./words

pub view HintText(hint: Hint, is_in_notebook: Bool) {
  <p><Icon name={icons.lightbulb}/>{words.describe_hint(hint)}</p>
  if hint is :try_belt(plates) {
    row = plates.map(dish => some(dish))
    if play.is_playing {
      // The notebook may have several of these buttons.
      <button
        class="ghost small"
        aria-label={if is_in_notebook { "Load it: {words.describe_row(row)}" }}
        on.click={conveyor.load_again(plates)}
      >
        <Icon name={icons.rotate_ccw}/>"Load it"
      </button>
    }
    <Strip title="Try" kind="suggested" row={row}/>
  }
}
