// A button for each layer that can be moved.
import browser
import ../drawing/miniatures
import ../game
import ../hand

pub view Shelf() {
  <section class="shelf" aria-label="Layers" key={game.destination.key()}>
    <h2>"Layers"</h2>
    for index in 1..game.puzzle.layers.size { <Slice index={index}/> }
  </section>
}

view Slice(index: Int) {
  layer = game.puzzle.layers.get(index) else return
  place = hand.shown.places[index]

  <button
    class="plain slice"
    class.placed={place is not none}
    aria-label={layer.name}
    aria-pressed={game.selected == index}
    on.click={if event.click_count == 0 or not hand.ignores_click { game.choose(index) }}
    on.pointerdown={hand.press_shelf(event, index)}
    on.pointermove={hand.move(event)}
    on.pointerup={hand.release(event)}
    on.pointercancel={hand.cancel(event)}
  >
    <canvas
      aria-hidden="true"
      on.mount={miniatures.draw_layer(element, game.puzzle.layers, index)}
    ></canvas>
    <strong>{layer.name}</strong>
    <small>
      if place is some(resting) { "on {game.puzzle.layers[resting.support].name}" } else { "loose" }
      if game.board.pins[index] { " " <span class="pin">"pinned"</span> }
    </small>
  </button>
}
