// The part of the chooser that offers the far ranges.
import icons { Icon }
import ../far/ranges { Far, FarSize, last_number }
import ../game
import ../progress

pub view FarRanges(on.choose: Far) {
  var size = if game.destination is :far(far) { far.size } else { FarSize.hill }
  var digits = ""
  var is_refused = false

  fn submit() {
    number = ranges.read_number(@digits.trim())
    @is_refused = number is none
    on.choose(Far { size: @size, number: number else return })
  }

  <section id="far-ranges" class="far-ranges" aria-label="The far ranges" tabindex="-1">
    <h3>"The far ranges"</h3>
    <ul>
      for offered in FarSize.all { <Offer size={offered} on.choose={on.choose(value)}/> }
    </ul>
    <form on.submit={submit()}>
      <label>
        "Size"
        <select value={edit @size}>
          for choice in FarSize.all { <option value={choice.name}>{choice.label}</option> }
        </select>
      </label>
      <label>
        "Number"
        <input
          inputmode="numeric"
          autocomplete="off"
          placeholder="1 to {last_number}"
          aria-invalid={@is_refused}
          value={edit @digits}
        />
      </label>
      <button>"Open"</button>
      if @is_refused { <p role="alert">"Pick a number from 1 to {last_number}."</p> }
    </form>
  </section>
}

view Offer(size: FarSize, on.choose: Far) {
  live rebuilt = progress.rebuilt_numbers(size)
  live lowest = ranges.lowest_unbuilt(@rebuilt).map(number => Far { size, number })

  <li>
    if @lowest is some(far) {
      <button on.click={on.choose(far)}><Icon name={icons.mountain}/>{far.label()}</button>
    } else {
      <strong>"None left"</strong>
    }
    <small class="tally" class.rebuilt={@rebuilt.size > 0}>
      "{@rebuilt.size.with_noun(size.name, "{size.name}s")} rebuilt"
    </small>
    <small>"{size.loose_layers} loose layers"</small>
  </li>
}
