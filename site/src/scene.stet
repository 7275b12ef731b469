import ./attempt { Outcome }
import ./bars { Bar, Move, Pose, Square }

// The box at one moment. `is_jolting` is true for just the instant after the latest outcome.
pub data Scene { pose: Pose, latest: Outcome?, is_jolting: Bool }

pub fn Scene.blocker(self) -> Bar? { @latest?.trembler() }

pub fn Scene.is_open(self) -> Bool { @latest == :opened }

// The move that was tried and didn't give.
pub fn Scene.refused(self) -> Move? {
  match try @latest {
    :knocked(move, _, _) | :at_end(move) => move
    else => none
  }
}

pub fn Scene.knock(self) -> Square? { @latest?.knock() }
