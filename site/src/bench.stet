// The box that's on the bench, and what the player has done to it.
import ./attempt { Attempt, Deed, Outcome }
import ./bars { Crossing, Move, Square }
import ./maker { Design }
import ./preferences
import ./scene { Scene }
import ./sketch { Sketch }
import ./solver

pub var design = Design { grade: :apprentice, number: 1 }
pub var puzzle = maker.build(@design)
pub var attempt = Attempt(@puzzle)
pub var sketch = Sketch()
pub var close_up = bars.all_crossings[0]
pub var hints_taken = 0

// The shortest way to the drawer, from when the player asks until their next deed.
pub var hint: List<Move>? = none

live ink = if preferences.chosen.inks_what_is_felt { @attempt.felt() } else { Map() }
pub live strokes = @sketch.under_ink(@ink)
pub live mistakes: List<Square> = if @attempt.is_open { @sketch.mistakes(@attempt.lock) } else { [] }

pub live scene = Scene {
  pose: @attempt.pose,
  latest: @attempt.history.last()?.outcome,
  is_jolting: jolt.running,
}

// The box shakes for as long as this runs.
action jolt() {
  restart if running

  await sleep(500ms)
}

pub fn act(deed: Deed) -> ignorable Outcome? {
  outcome = try @attempt.act(deed)
  if outcome is :knocked(_, _, square) { @close_up = square.crossing }
  @hint = none
  jolt()
  outcome
}

pub fn look_at(crossing: Crossing) { @close_up = crossing }

pub fn pencil(square: Square) {
  if not @attempt.is_open { @sketch.pencil(square) }
}

pub fn step_back() {
  if @attempt.step_back() is some(move) { act(:push(move)) }
}

pub fn ask_for_hint() {
  if @hint is not none or @attempt.is_open { return }
  @hint = solver.shortest_way(@attempt.lock, @attempt.pose) else panic("every move can be undone")
  @hints_taken += 1
}
