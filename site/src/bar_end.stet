// The end of a bar, which can be tapped, dragged or moved by the arrow keys.
import browser
import ./bars { Bar, Move, Way, is_lettered }
import ./bench
import ./chalk { Chalk }
import ./fling
import ./grip { Grip }
import ./layout { bar_reach }
import ./shapes { At }
import ./words

pub fn focus(bar: Bar) { Window.focus("bar-{bar}-forth") }

table way_of(is_across: Bool, key: Str) -> Way? {
  true  | "ArrowLeft"  => :back
  true  | "ArrowRight" => :forth
  false | "ArrowUp"    => :back
  false | "ArrowDown"  => :forth
  _     | _            => none
}

table angle_of(is_across: Bool, way: Way) -> Int {
  true  | :forth => 0
  false | :forth => 90
  true  | :back  => 180
  false | :back  => 270
}

// There's no pointerup if a context menu takes the release, or while another button is down.
fn is_still_down(event: PointerEvent) -> Bool {
  browser.event_of(event.handle)?.as<browser.PointerEvent>() is some(it) and it.buttons % 2 == 1
}

// This is the end that a finger would press to make the move.
pub view BarEnd(move: Move) {
  var grip: Grip? = none

  // A drag with a mouse ends in a click, which mustn't push the bar once more.
  var dragged_until: F64? = none

  live along = -move.way.sign * (bar_reach - 26)
  live track = layout.track(move.bar)
  live translation = if is_lettered(move.bar) { "{@along} {@track}" } else { "{@track} {@along}" }
  live forecast = chalk.on_bar_end(move)

  // The point that's this far toward the lid.
  fn inward(distance: Int) -> layout.Point {
    signed = distance * move.way.sign
    if is_lettered(move.bar) {
      layout.Point { x: signed, y: 0 }
    } else {
      layout.Point { x: 0, y: signed }
    }
  }

  fn take_hold(event: PointerEvent) {
    @dragged_until = none
    if event.touch and fling.is_under_way { return }
    if event.button == 0 { @grip = Grip(move, event.id, event.client_x, event.client_y) }
  }

  fn drag(event: PointerEvent) {
    var held = @grip else return
    if held.pointer != event.id { return }
    if not is_still_down(event) { return let_go(event) }
    while held.follow(event.client_x, event.client_y) is some(step) {
      held.answer(step, bench.act(:push(step)) is some(:slid(_)))
    }

    @grip = held
  }

  fn let_go(event: PointerEvent) {
    if @grip?.is_drag == true { @dragged_until = event.time_stamp }
    @grip = none
  }

  fn tap(event: PointerEvent) {
    if @dragged_until is some(time) and event.time_stamp - time < 100.0 { return }
    bench.act(:push(move))
  }

  fn press_key(event: KeyEvent) {
    if event.alt or event.ctrl or event.meta { return }
    way = if event.key is "Enter" | " " {
      move.way
    } else {
      way_of(is_lettered(move.bar), event.key) else return
    }

    event.prevent_default()
    bench.act(:push(Move { ..move, way }))
  }

  <g
    id="bar-{move.bar}-{move.way.name}"
    class="bar-end"
    class.chalked={chalk.is_shown}
    class.hinted={bench.hint?.first() == move}
    transform="translate({@translation})"
    role="button"
    aria-label="Push bar {bars.name(move.bar)} {words.direction(move)}"
    aria-describedby={@forecast.map(chalk.id_in_key)}
    aria-disabled={bench.attempt.is_open}
    tabindex={if move.way == :forth and not bench.attempt.is_open { 0 } else { -1 }}
    on.pointerdown={take_hold(event)}
    on.pointermove={drag(event)}
    on.pointerup={let_go(event)}
    on.pointercancel={@grip = none}
    on.click={tap(event)}
    on.keydown={press_key(event)}
  >
    <g transform="rotate({angle_of(is_lettered(move.bar), move.way)})">
      // This is a margin for fingers. It stops short of the drawer, even at a bar's lowest stop.
      <rect class="reach" x="-46" y="-37" width="96" height="74"/>
      <rect class="pad" x="-23" y="-27" width="38" height="54" rx="4"/>
      <path class="arrow" d="M-19-7l6 7l-6 7"/>
    </g>
    <At point={inward(if chalk.is_shown { -7 } else { 0 })}>
      <text y="8">{bars.name(move.bar)}</text>
    </At>
    if @forecast is some(forecast) { <At point={inward(18)}><Chalk forecast={forecast}/></At> }
  </g>
}
