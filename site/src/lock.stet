// The hidden mechanism, and what it does when a bar is pushed or the drawer is pulled.
import ./bars { Bar, Crossing, Lettered, Move, Pose, Square, Way, bar_count, shifted }

// A tooth stands up from a lettered bar, into the notches of the numbered bar that crosses it.
// `notches[column][row]` says whether that square has been cut away.
pub data Tooth { crossing: Crossing, notches: [[Bool; 3]; 3] }

pub fn Tooth.has_room(self, pose: Pose) -> Bool {
  @notches[pose[@crossing.lettered]][pose[@crossing.numbered]]
}

fn Tooth.is_stopped_at(self, square: Square) -> Bool {
  @crossing == square.crossing and not @notches[square.column][square.row]
}

// A peg under a lettered bar, which hooks the drawer until the bar is pushed fully one way.
pub data Latch { bar: Lettered, release: Way }

pub fn Latch.is_released(self, pose: Pose) -> Bool { pose[@bar] == 1 + @release.sign }

pub data Lock { teeth: List<Tooth>, latches: List<Latch> }

// Whether the bars can lie like this, with no tooth inside another bar's wood.
pub fn Lock.fits(self, pose: Pose) -> Bool { @teeth.all(tooth => tooth.has_room(pose)) }

pub fn Lock.is_free(self, pose: Pose) -> Bool { @latches.all(latch => latch.is_released(pose)) }

// A bar slides to a new pose, or a tooth meets wood at a square, or the bar has no further stop.
pub type Give = slides(Pose) | knocks(blocker: Bar, square: Square) | at_end

// The two bars share a tooth, and the move would drive it into the wood at this square.
pub spec fn blocks(lock: Lock, pose: Pose, move: Move, blocker: Bar, square: Square) -> Bool {
  next = shifted(pose, move) else return false
  blocker != move.bar
    and square.crossing.has(blocker)
    and square.crossing.has(move.bar)
    and square == square.crossing.square_at(next)
    and any tooth in lock.teeth {
      tooth.crossing == square.crossing and not tooth.notches[square.column][square.row]
    }
}

pub fn Lock.push(self, pose: Pose, move: Move) -> Give {
  // The pushed bar moves one whole step, and no other bar moves.
  claim if result is :slides(to) {
    every bar in 0..bar_count {
      to[bar] == pose[bar] + (if bar == move.bar { move.way.sign } else { 0 })
    }
  }

  // No bar passes into another, and nothing else ever stops one short of its last stop.
  claim if result is :slides(to) { @fits(to) }
  claim if shifted(pose, move) is some(to) and @fits(to) { result == :slides(to) }
  claim (result == :at_end) == not (0 <= pose[move.bar] + move.way.sign <= 2)

  // The bar that's blamed is a true blocker.
  claim if @fits(pose) and result is :knocks(bar, square) { blocks(self, pose, move, bar, square) }

  next = shifted(pose, move) else return :at_end
  tooth = @teeth.first_where(it => not it.has_room(next)) else return :slides(next)
  crossing = tooth.crossing
  blocker: Bar = if move.bar == crossing.lettered { crossing.numbered } else { crossing.lettered }
  :knocks(blocker, crossing.square_at(next))
}

// A bar that's holding the drawer shut, or none if the drawer is free.
pub fn Lock.holder(self, pose: Pose) -> Bar? {
  claim (result is none) == @is_free(pose)
  claim if result is some(bar) {
    any latch in @latches { latch.bar == bar and not latch.is_released(pose) }
  }

  hooked = try @latches.first_where(latch => not latch.is_released(pose))
  hooked.bar
}

// This is for one move in any lock. `no_attempt_jams_the_box` covers a whole attempt at a real box.
pub proof fn every_move_can_be_reversed(lock: Lock, pose: Pose, move: Move) {
  claim if lock.fits(pose) and lock.push(pose, move) is :slides(next) {
    lock.push(next, move.reversed()) == :slides(pose)
  }
}

// What a square of a numbered bar is, where a tooth could reach it.
pub type Mark = notch | wood

// It's none at a crossing that has no tooth.
pub fn Lock.mark_at(self, square: Square) -> Mark? {
  if not @teeth.any(tooth => tooth.crossing == square.crossing) { return none }
  if @teeth.any(tooth => tooth.is_stopped_at(square)) { :wood } else { :notch }
}
