// The hikers' postcards, each marked with how far the model bears it out.
import browser
import icons { Icon }
import ../drawing/miniatures
import ../game
import ../hand
import ../rules/postcard { Postcard, Sighting, Verdict }
import ../viewpoint

pub view Postcards() {
  live cards = game.puzzle.postcards
  live true_count = @cards.count(card => card.is_true(hand.shown))

  <section class="post" aria-label="Postcards" key={game.destination.key()}>
    <h2 aria-live="polite">"Postcards: {@true_count} of {@cards.size} true"</h2>
    for index, card in @cards key index { <Card card={card}/> }
    <p class="goal">"Stack every layer, and make every postcard true."</p>
    <ul class="legend marks">
      for verdict in Verdict.all {
        <li class={verdict.name}>
          <span class="mark"><Symbol verdict={verdict}/></span>
          {wording(verdict)}
        </li>
      }
    </ul>
    <ul class="legend lines">
      <li class="agrees">"Green lines agree with a postcard."</li>
      <li class="disagrees">"Red lines don't, yet."</li>
      <li class="blocked">"Past a ×, rock is in the way."</li>
    </ul>
  </section>
}

// A click or a tap leaves the focus on a stamp too, long after the pointer has gone.
fn is_focus_from_keys() -> Bool { document.query_selector(":focus-visible") is not none }

view Card(card: Postcard) {
  <article
    class="postcard"
    class.true={card.is_true(hand.shown)}
    on.pointerenter={viewpoint.hover_card(card.viewer)}
    on.pointerleave={viewpoint.hover_card(none)}
  >
    <p>"{card.message} " <span class="sender">"— {card.sender}"</span></p>
    <button
      class="plain stamp"
      aria-label="See the view from the {card.viewer.label}"
      on.click={viewpoint.look_from(card.viewer)}
      on.focus={if is_focus_from_keys() { viewpoint.focus_card(card.viewer) }}
      on.blur={viewpoint.focus_card(none)}
    >
      <canvas aria-hidden="true" on.mount={miniatures.draw_stamp(element, card.viewer)}></canvas>
      "View"
    </button>
    <ul>
      for index, sighting in card.sightings() key index { <Sentence sighting={sighting}/> }
    </ul>
  </article>
}

table wording(verdict: Verdict) -> Str {
  :agrees    => "True"
  :disagrees => "Not true"
  :waiting   => "Waiting for a loose layer"
}

view Symbol(verdict: Verdict) {
  match verdict {
    :agrees => <Icon name={icons.check}/>
    :disagrees => <Icon name={icons.equal_not}/>
    :waiting => <Icon name={icons.ellipsis}/>
  }
}

view Sentence(sighting: Sighting) {
  live verdict = sighting.verdict(hand.shown)

  <li class="sighting {@verdict.name}">
    <span class="mark" role="img" aria-label={wording(@verdict)} data-tip={wording(@verdict)}>
      <Symbol verdict={@verdict}/>
    </span>
    <span>
      "The {sighting.viewer.label} "
      <b>
        if sighting.is_seen { "can" } else { "cannot" }
      </b>
      " see the {sighting.target.label}."
    </span>
  </li>
}
