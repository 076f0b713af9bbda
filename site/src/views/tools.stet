// The buttons for the selected layer, under a line that says what to do next.
import icons { Icon }
import ../game

live advice: Text = if game.is_bare {
  "Drag a layer onto the valley, or just press it. Start with the biggest."
} else if game.mountain.loose_count() > 0 {
  "{game.mountain.loose_count().with_noun("layer", "layers")} still to stack."
} else if game.is_won {
  ""
} else {
  "Every layer is on. Slide and turn them until no line is red."
}

pub view Tools() {
  <div class="tools">
    <p role="status" class.notice={game.notice is not none}>{game.notice else @advice}</p>
    <fieldset aria-label="Selected layer" disabled={game.selected is none}>
      <button on.click={game.turn(1)}><Icon name={icons.rotate_ccw}/>"Turn left"</button>
      <button on.click={game.turn(-1)}><Icon name={icons.rotate_cw}/>"Turn right"</button>
      <button data-tip="Move it onto another layer" on.click={game.hop()}>
        <Icon name={icons.arrow_up_down}/>"Hop"
      </button>
      <button on.click={game.take_off()}><Icon name={icons.arrow_up_from_line}/>"Take off"</button>
      <button class="pin" on.click={game.toggle_pin()}>
        <Icon name={if game.is_selected_pinned { icons.pin_off } else { icons.pin }}/>
        {if game.is_selected_pinned { "Unpin" } else { "Pin" }}
      </button>
    </fieldset>
  </div>
}
