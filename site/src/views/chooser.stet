// The dialog in which a mountain is chosen.
import browser
import icons { Icon }
import widgets/dialog
import ../drawing/miniatures
import ../game
import ../progress
import ../rules/atlas { puzzles }
import ../viewpoint

pub fn travel_to(number: Int) {
  game.open(number)
  viewpoint.reset()
}

pub view Chooser(on.close) {
  <dialog.Dialog class="chooser" aria-label="Mountains" on.close={on.close()}>
    <h2>"Choose a mountain"</h2>
    <p>
      "You've rebuilt {puzzles.count(puzzle => progress.is_rebuilt(puzzle))} of {puzzles.size}."
    </p>
    <div class="range">
      for number, puzzle in puzzles key number {
        <button
          class="plain peak"
          aria-current={number == game.number}
          on.click={
            if number != game.number { travel_to(number) }
            on.close()
          }
        >
          <canvas aria-hidden="true" on.mount={miniatures.draw_portrait(element, puzzle)}></canvas>
          <strong>{puzzle.title}</strong>
          if progress.is_rebuilt(puzzle) {
            <small class="rebuilt"><Icon name={icons.flag}/>"Rebuilt"</small>
          } else {
            <small>"{puzzle.layers.size - 1} loose layers"</small>
          }
        </button>
      }
    </div>
    <footer><button on.click={on.close()}>"Close"</button></footer>
  </dialog.Dialog>
}
