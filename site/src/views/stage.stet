// The canvas that the model stands on, and the controls that float over it.
import browser
import icons { Icon }
import ../drawing/model
import ../drawing/piece { pieces_of }
import ../drawing/scene { Scene, Spot, thread_for }
import ../game
import ../hand
import ../viewpoint
import ./tools { Tools }

// In milliseconds. A movement covers most of its way in `glide`, and is over after `settle`.
const glide = 55.0
const settle = 400.0

live wanted = Scene {
  size: viewpoint.size,
  camera: viewpoint.framing,
  layers: hand.shown.layers,
  headroom: game.puzzle.headroom,
  pieces: pieces_of(hand.shown) + hand.airborne,
  cloud: Spot(hand.shown.cloud()),
  threads: viewpoint.sightings.filter_map(sighting => thread_for(sighting, hand.shown)),
  selected: game.selected,
  pins: game.board.pins,
}

var painted: Scene? = none

// This stops once the picture has settled, so a page that's left alone does no work.
task paint {
  restart on @wanted

  is_still = Window.matches_media("(prefers-reduced-motion: reduce)")
  var elapsed = 0.0, last_frame: F64? = none
  while elapsed < settle {
    now = await Window.next_frame()
    step = if is_still { settle } else { now - (last_frame else (now - 16.0)) }
    last_frame = now
    elapsed += step
    share = if elapsed < settle { 1.0 - (-step / glide).exp() } else { 1.0 }
    next = @wanted.eased_from(@painted else @wanted, share)
    model.draw(document.element("canvas#model"), next)
    @painted = next
  }
}

fn follow_size(canvas: HTMLCanvasElement) {
  ResizeObserver(_ => viewpoint.resize(F64(canvas.client_width), F64(canvas.client_height)))
    .observe(canvas)
}

pub view Stage() {
  <section class="stage" class.won={hand.shows_win} aria-label="Model">
    <canvas
      id="model"
      role="img"
      aria-label="The model mountain"
      on.mount={follow_size(element)}
      on.pointerdown={hand.press_model(event)}
      on.pointermove={hand.move(event)}
      on.pointerup={hand.release(event)}
      on.pointercancel={hand.cancel(event)}
    ></canvas>
    <div class="camera">
      <button on.click={viewpoint.walk_round()}><Icon name={icons.orbit}/>"Walk round"</button>
      <button aria-pressed={viewpoint.is_overhead} on.click={viewpoint.toggle_overhead()}>
        <Icon name={icons.map}/>"From above"
      </button>
    </div>
    <Tools/>
  </section>
}
