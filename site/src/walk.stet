// Walks the bars back to the start or to a pin, by one sure push at a time.
import ./bench
import ./pins { Pin, Place }
import ./saves
import ./ways

// How many sure pushes away each of the bench's places is.
pub live distances = ways.sure_ways(bench.attempt, bench.places.map(place => place.pose))
  .map(way => way?.size else panic("every place stays in reach"))

// The place that a walk has come to, until the next deed.
pub var arrived_at: Place? = none

// The start has no pin.
pub fn head_for(pin: Pin?) {
  saves.read_the_shelf(ends_notices: place_elsewhere(pin) is not none)

  // The reading may have moved the bars or the pins, so this has to ask again.
  if place_elsewhere(pin) is some(place) and not bench.attempt.is_open { take_steps(place) }
}

fn place_elsewhere(pin: Pin?) -> Place? {
  bench.places.first_where(place => place.pin == pin and place.pose != bench.attempt.pose)
}

// Each step is worked out from where the bars are just then, so none can be stale.
action take_steps(place: Place) {
  restart if running

  loop {
    move = ways.step_toward(bench.attempt, place.pose) else panic("a place stays in reach")
    bench.carry_out(:push(move))
    if bench.attempt.pose == place.pose { break }
    await sleep(250ms)
    saves.read_the_shelf(ends_notices: true)

    // News of another tab's move ends the walk, but it would still run on to its next wait.
    if not take_steps.running { return }
  }

  // Its pin may have been removed on the way.
  if bench.places.has(place) { @arrived_at = place }
}

pub fn end() { take_steps.stop() }

pub fn forget_arrival() { @arrived_at = none }

// Each step of a walk is saved, and could land on a move that's made in another tab at that
// instant.
task end_on_leaving {
  loop {
    await Window.wait_for(["blur", "visibilitychange"])
    end()
  }
}
