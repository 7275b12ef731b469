// The positions that the player has pinned, to walk back to.
import ./attempt { Attempt }
import ./bars { Pose }
import ./ways

pub const most = 5

// A pin's name, counting from 0 for Pin I.
pub type Pin = Int where 0 <= it < most

const numerals: [Str; 5] = ["I", "II", "III", "IV", "V"]

// The start has no pin.
pub data Place { pin: Pin?, pose: Pose }

pub fn Place.name(self) -> Text {
  if @pin is some(pin) { "Pin {numerals[pin]}" } else { "Start" }
}

// The pose that each name keeps, if it's in use.
pub data Pins { poses: [Pose?; 5] = [none; 5] }

// The name that pinning the bars now would take. It's none if they can't be pinned.
pub fn Pins.next(self, attempt: Attempt) -> Pin? {
  // Neither the start nor a pinned position can be, and a new pin takes the lowest free name.
  spec is_listed = attempt.pose == attempt.start or any pose in @poses { pose == attempt.pose }
  spec is_full = every pose in @poses { pose is not none }
  claim (result is none) == (attempt.is_open or is_listed or is_full)
  claim if result is some(pin) {
    @poses[pin] is none and every lower in 0..pin { @poses[lower] is not none }
  }

  if attempt.is_open or attempt.pose == attempt.start or @poses.has(attempt.pose) { return none }
  Pin(try @poses.find_where(pose => pose is none))
}

pub fn Pins.add(edit self, attempt: Attempt) {
  // It keeps where all twelve bars stand, and every other pin stays as it was.
  claim every pin: Pin {
    @poses[pin] == (if (old self).next(attempt) == pin { attempt.pose } else { old @poses[pin] })
  }

  if @next(attempt) is some(pin) { @poses[pin] = attempt.pose }
}

pub fn Pins.remove(edit self, pin: Pin) {
  claim every other: Pin {
    @poses[other] == (if other == pin { none } else { old @poses[other] })
  }

  @poses[pin] = none
}

// The pins that are in use, by name.
pub fn Pins.places(self) -> List<Place> {
  claim every place: Place {
    result.has(place) == (place.pin is some(pin) and @poses[pin] == place.pose)
  }

  var places = List<Place>()
  for pin in 0..most {
    if @poses[pin] is some(pose) { places.push(Place { pin, pose }) }
  }

  places
}

// These pins, without any that sure pushes can't reach.
pub fn Pins.in_reach(self, attempt: Attempt) -> Pins {
  claim every pin: Pin {
    result.poses[pin]
      == (if @poses[pin] is some(pose) and ways.is_in_reach(attempt, pose) { pose } else { none })
  }

  // Searching for the pose that the bars are at costs nothing, so it stands in for a free name.
  found = ways.sure_ways(attempt, @poses.map(pose => pose else attempt.pose))
  var kept = copy self
  for pin in 0..most {
    if found[pin] is none { kept.remove(pin) }
  }

  kept
}
