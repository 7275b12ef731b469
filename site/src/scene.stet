import ./attempt { Attempt, Outcome, is_true_blocker }
import ./bars { Bar, Move, Pose, Square, bar_count }

// The box at one moment. `is_jolting` is true for just the instant after the latest outcome.
pub data Scene { pose: Pose, latest: Outcome?, is_jolting: Bool }

pub fn Scene.blocker(self) -> Bar? { @latest?.trembler() }

pub fn Scene.is_open(self) -> Bool { @latest == :opened }

// The move that was tried and didn't give.
pub fn Scene.refused(self) -> Move? {
  match try @latest {
    :knocked(move, _, _) | :at_end(move) => move
    else => none
  }
}

pub fn Scene.knock(self) -> Square? { @latest?.knock() }

// The box after this many of the attempt's entries. The bench and the replay both draw from this.
pub fn Scene.after(attempt: Attempt, count: Int, is_jolting: Bool) -> Scene {
  require 0 <= count <= attempt.history.size

  // It runs from where the bars began to where they are, and no bar is ever inside another.
  claim if count == 0 { result.pose == attempt.start and result.latest is none }
  claim if count > 0 { result.latest == attempt.history[count - 1].outcome }
  claim if count == attempt.history.size { result.pose == attempt.pose }
  claim attempt.lock.fits(result.pose)

  // The drawer is shut until the very end.
  claim result.is_open() == (attempt.is_open and count == attempt.history.size)

  entry = attempt.history[..count].last()
  Scene { pose: entry?.pose else attempt.start, latest: entry?.outcome, is_jolting }
}

pub proof fn a_replay_keeps_the_rules(attempt: Attempt, count: Size, is_jolting: Bool) {
  require count < attempt.history.size

  spec from = Scene.after(attempt, count, is_jolting)
  spec to = Scene.after(attempt, count + 1, is_jolting)
  spec deed = attempt.history[count].outcome.deed()

  // From one scene to the next, the bar that slid goes one whole step, and no other bar moves.
  claim every bar in 0..bar_count {
    to.pose[bar] - from.pose[bar]
      == (if to.latest is some(:slid(move)) and move.bar == bar { move.way.sign } else { 0 })
  }

  // A bar trembles just when something blocked the deed, and that bar is a true blocker.
  claim match to.blocker() {
    some(bar) => is_true_blocker(attempt.lock, from.pose, deed, bar)
    none => every bar: Bar { not is_true_blocker(attempt.lock, from.pose, deed, bar) }
  }
}
