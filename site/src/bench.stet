// The box that's on the bench, and what the player has done to it.
import ./attempt { Attempt, Deed, Outcome }
import ./bars { Crossing, Square }
import ./maker { Design }
import ./scene { Scene }
import ./sketch { Sketch }

pub var design = Design { grade: :apprentice, number: 1 }
pub var puzzle = maker.build(@design)
pub var attempt = Attempt(@puzzle)
pub var sketch = Sketch()
pub var close_up = bars.all_crossings[0]

pub live strokes = @sketch.under_ink(@attempt.felt())

pub live scene = Scene {
  pose: @attempt.pose,
  latest: @attempt.history.last()?.outcome,
  is_jolting: jolt.running,
}

// The box shakes for as long as this runs.
action jolt() {
  restart if running

  await sleep(500ms)
}

pub fn act(deed: Deed) -> ignorable Outcome? {
  outcome = try @attempt.act(deed)
  if outcome is :knocked(_, _, square) { @close_up = square.crossing }
  jolt()
  outcome
}

pub fn look_at(crossing: Crossing) { @close_up = crossing }

pub fn pencil(square: Square) {
  if not @attempt.is_open { @sketch.pencil(square) }
}
