// The box that's on the bench, and what the player has done to it.
import ./attempt { Attempt, Deed, Outcome }
import ./maker { Design }
import ./scene { Scene }

pub var design = Design { grade: :apprentice, number: 1 }
pub var puzzle = maker.build(@design)
pub var attempt = Attempt(@puzzle)

pub live scene = Scene {
  pose: @attempt.pose,
  latest: @attempt.history.last()?.outcome,
  is_jolting: jolt.running,
}

// The box shakes for as long as this runs.
action jolt() {
  restart if running

  await sleep(500ms)
}

pub fn act(deed: Deed) -> ignorable Outcome? {
  outcome = try @attempt.act(deed)
  jolt()
  outcome
}
