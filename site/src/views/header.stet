// The title, and the commands that are about the whole game.
import icons { Icon }
import ../game
import ../rules/atlas { puzzles }
import ./chooser { Chooser }
import ./help { Help }

pub view Header() {
  var shows_help = false

  <header>
    <h1>"A Mountain in Slices"</h1>
    <button class="signpost" aria-haspopup="dialog" on.click={chooser.open()}>
      match game.destination {
        :home(number) => {
          <small>"{number + 1} of {puzzles.size}"</small>
          {game.puzzle.title}
        }
        :far(far) => {
          {far.label()}
          <span class="far-name">{game.puzzle.title}</span>
        }
      }
      <Icon name={icons.chevron_down}/>
    </button>
    if game.destination is :far(far) {
      <button class="ghost share" on.click={game.copy_link(far)}>
        <Icon name={icons.link}/>"Copy link"
      </button>
    }
    <div class="commands">
      <button
        class="ghost icon"
        aria-label="Undo"
        data-tip="Undo"
        disabled={not game.can_undo}
        on.click={game.step_back()}
      >
        <Icon name={icons.undo_2}/>
      </button>
      <button
        class="ghost icon"
        aria-label="Redo"
        data-tip="Redo"
        disabled={not game.can_redo}
        on.click={game.step_forward()}
      >
        <Icon name={icons.redo_2}/>
      </button>
      <button class="ghost" disabled={game.is_bare} on.click={game.start_over()}>
        "Start over"
      </button>
      <button
        class="ghost"
        data-tip="Put one layer in a place that works"
        disabled={game.is_won}
        on.click={game.hint()}
      >
        <Icon name={icons.lightbulb}/>"Hint"
      </button>
    </div>
    <button
      class="ghost icon question"
      aria-label="How to play"
      data-tip="How to play"
      on.click={@shows_help = true}
    >
      <Icon name={icons.info}/>
    </button>
  </header>
  if @shows_help { <Help on.close={@shows_help = false}/> }
  if chooser.is_open { <Chooser/> }
}
