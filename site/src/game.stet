// The state of play, and the commands that change it.
import ./rules/atlas { puzzles }
import ./rules/mountain { Mountain }
import ./rules/moves

pub var number = 0
pub var mountain = Mountain(puzzles[0].layers)
pub var selected: Int? = none

pub live puzzle = puzzles[@number]

// Selects a layer, and stacks it first if it's loose.
pub fn choose(index: Int) {
  if @mountain.places[index] is none { @mountain = moves.stacked(@mountain, index) else return }
  @selected = index
}
