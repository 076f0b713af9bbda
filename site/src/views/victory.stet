// The banner that shows while every postcard is true.
import ../destination { Destination }
import ../far/ranges { Far }
import ../game
import ../progress
import ../rules/atlas { puzzles }
import ./chooser { travel_to }

// The next mountain of the same kind that's still in pieces, going round to any that were skipped.
fn next_destination() -> Destination? {
  match game.destination {
    :home(number) => {
      others =
        List.filled_by(puzzles.size - 1, i => Destination.home((number + 1 + i) % puzzles.size))
      others.first_where(other => not progress.is_rebuilt(other))
    }
    :far(far) => {
      number = try ranges.next_unbuilt(far.number, progress.rebuilt_numbers(far.size))
      :far(Far { size: far.size, number })
    }
  }
}

pub view Victory() {
  <div class="victory">
    <div role="alert">
      <h2>"{game.puzzle.title}, whole again"</h2>
      <p>"Every postcard is true."</p>
    </div>
    if next_destination() is some(next) {
      <button class="primary" on.click={travel_to(next)}>"Next mountain"</button>
    } else {
      <div class="finale">
        <strong>
          match game.destination {
            :home(_) => "You've rebuilt the whole range!"
            :far(far) => "You've rebuilt every {far.size.name}!"
          }
        </strong>
        <button class="primary" aria-haspopup="dialog" on.click={chooser.open_at_far_ranges()}>
          "The far ranges"
        </button>
      </div>
    }
  </div>
}
