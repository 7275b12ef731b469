// The start and the pins, with how far off each one is.
import icons { Icon }
import ./bench
import ./pins { Place }
import ./walk
import ./words

view PlaceRow(place: Place, distance: Int) {
  <li class.here={distance == 0}>
    <button class="place plain" on.click={walk.head_for(place.pin)}>
      <b>{place.name()}</b>" "<small>{words.distance(distance)}</small>
    </button>
    if place.pin is some(pin) {
      <button
        class="icon ghost small"
        aria-label="Remove {place.name()}"
        on.click={bench.remove_pin(pin)}
      >
        <Icon name={icons.x}/>
      </button>
    }
  </li>
}

pub view Places() {
  <div class="places" role="group" aria-label="Pins" tabindex="-1">
    <button disabled={not bench.can_pin} on.click={bench.add_pin()}>
      <Icon name={icons.pin}/>"Pin this position"
    </button>
    <ul>
      for i, place in bench.places key place.name() {
        <PlaceRow place={place} distance={walk.distances[i]}/>
      }
    </ul>
  </div>
}
