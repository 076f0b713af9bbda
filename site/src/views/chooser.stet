// The dialog in which a mountain is chosen.
import browser
import icons { Icon }
import widgets/dialog
import ../destination { Destination }
import ../drawing/miniatures
import ../game
import ../progress
import ../rules/atlas { puzzles }
import ../viewpoint
import ./far_ranges { FarRanges }

pub var is_open = false

pub fn open() { @is_open = true }

pub fn open_at_far_ranges() {
  open()
  Window.focus("far-ranges")
  Window.scroll_into_view("far-ranges")
}

fn close() { @is_open = false }

pub fn travel_to(destination: Destination) {
  game.open(destination)
  viewpoint.reset()
}

pub view Chooser() {
  live rebuilt = List.filled_by(puzzles.size, number => progress.is_rebuilt(:home(number)))

  fn choose(destination: Destination) {
    if destination != game.destination { travel_to(destination) }
    close()
  }

  <dialog.Dialog class="chooser" aria-label="Mountains" on.close={close()}>
    <h2>"Choose a mountain"</h2>
    <p>"You've rebuilt {@rebuilt.count(it => it)} of {puzzles.size}."</p>
    <div class="range">
      for number, puzzle in puzzles key number {
        <button
          class="plain peak"
          aria-current={game.destination == :home(number)}
          on.click={choose(:home(number))}
        >
          <canvas aria-hidden="true" on.mount={miniatures.draw_portrait(element, puzzle)}></canvas>
          <strong>{puzzle.title}</strong>
          if @rebuilt[number] {
            <small class="rebuilt"><Icon name={icons.flag}/>"Rebuilt"</small>
          } else {
            <small>"{puzzle.layers.size - 1} loose layers"</small>
          }
        </button>
      }
    </div>
    <FarRanges on.choose={choose(:far(value))}/>
    <footer><button on.click={close()}>"Close"</button></footer>
  </dialog.Dialog>
}
