// Makes each mountain of the far ranges, from nothing but its size and its number.
//
// A mountain has any number of drafts, each drawn at random. One is quick to draw, but finding one
// that's worth playing can take seconds. So scout.tests did that once, and drafts.stet has its
// picks.
//
// Links and saved games rely on all of this staying as it is. Any change to what's drawn, or in
// which order, puts other mountains behind them, and charts.tests has fingerprints to catch that.
import random
import ../drawing/camera
import ../rules/hints
import ../rules/mountain { Mountain }
import ../rules/postcard { is_won }
import ../rules/puzzle { Puzzle }
import ./drafts
import ./mail
import ./ranges { Far, last_number }
import ./terrain
import ./words

// This many drafts in a row have the same answer, and differ only in their postcards and title.
pub const drafts_per_answer = 500

type Purpose = plan | answer | postcards

fn draws(far: Far, purpose: Purpose, index: Int) -> random.Rng {
  random.stream(Int(far.size) * last_number + far.number, index * Purpose.all.size + Int(purpose))
}

pub fn drafted_answer(far: Far, draft: Int) -> Mountain? {
  var plan_rng = draws(far, :plan, 0), rng = draws(far, :answer, draft / drafts_per_answer)
  plan = terrain.drawn_plan(far.size, edit plan_rng)
  terrain.drawn_mountain(plan, if far.size == :hill { 4 } else { 5 }, edit rng)
}

pub fn drafted_puzzle(far: Far, draft: Int, answer: Mountain) -> Puzzle? {
  var rng = draws(far, :postcards, draft)
  postcards = try mail.dealt(answer, if far.size == :hill { 2 } else { 3 }, edit rng)
  Puzzle {
    title: words.title(edit rng),
    layers: answer.layers.map(layer => layer),
    postcards,
    answer: answer.places.filter_map(place => place),
    headroom: camera.ample_headroom(answer.layers),
  }
}

pub fn puzzle_at(far: Far) -> Puzzle {
  claim result.solved() is some(built) and is_won(built, result.postcards)
  claim hints.is_answer(result.layers, result.answer)  // So hints reach it from any stack.

  draft = drafts.draft_of(far)
  answer = drafted_answer(far, draft) else panic("the draft has no answer")
  puzzle = drafted_puzzle(far, draft, answer) else panic("the draft has no postcards")
  if not puzzle.can_be_won() { panic("the draft can't be won") }
  puzzle
}
