// The banner that shows while every postcard is true.
import ../game
import ../progress
import ../rules/atlas { puzzles }
import ./chooser { travel_to }

// The next mountain that's still in pieces, going round to any that were skipped.
fn next_number() -> Int? {
  for step in 1..puzzles.size {
    number = (game.number + step) % puzzles.size
    if not progress.is_rebuilt(puzzles[number]) { return number }
  }

  none
}

pub view Victory() {
  <div class="victory">
    <div role="alert">
      <h2>"{game.puzzle.title}, whole again"</h2>
      <p>"Every postcard is true."</p>
    </div>
    if next_number() is some(number) {
      <button class="primary" on.click={travel_to(number)}>"Next mountain"</button>
    } else {
      <strong>"You've rebuilt the whole range!"</strong>
    }
  </div>
}
