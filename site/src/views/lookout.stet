// The view from one building, which follows the model as it's rebuilt.
import browser
import icons { Icon }
import widgets/tabs
import ../drawing/panorama { Panorama, seen_from }
import ../drawing/skyline
import ../game
import ../hand
import ../rules/layer { Landmark }
import ../viewpoint

pub view Lookout(viewer: Landmark) {
  <section id="lookout" class="lookout" aria-label="Skyline">
    <div id="lookout-bar" class="bar">
      <h2>"The view from the"</h2>
      <tabs.Tabs
        id="lookouts"
        aria-label="Building"
        items={game.puzzle.lookouts()}
        selected={viewer}
        on.select={viewpoint.look_from(value)}
      >
        view label(landmark) { {landmark.label} }
      </tabs.Tabs>
      <button
        class="ghost icon small"
        aria-label="Close the view"
        on.click={viewpoint.close_lookout()}
      >
        <Icon name={icons.x}/>
      </button>
    </div>
    <tabs.Panel id="lookouts">
      if seen_from(hand.shown, viewer) is some(around) {
        <Sketch around={around}/>
      } else {
        <p class="sketch">"The {viewer.label} is on a loose layer. Stack that to see its view."</p>
      }
    </tabs.Panel>
  </section>
}

fn names(around: Panorama, is_seen: Bool) -> Text {
  labels =
    around.sights.filter(sight => sight.is_seen == is_seen).map(sight => "{sight.landmark.label}")
  if labels.is_empty() { "nothing" } else { labels.join(", ") }
}

view Sketch(around: Panorama) {
  task paint {
    restart on around, viewpoint.size

    await next_draw()
    skyline.draw(document.element("canvas#skyline"), hand.shown, around)
  }

  <figure class="sketch">
    <canvas id="skyline" role="img" aria-label="The skyline"></canvas>
    <figcaption>"In sight: {names(around, true)}. Hidden: {names(around, false)}."</figcaption>
  </figure>
}
