// The front of the case, and the drawer in it.
import browser
import ./bars { Bar }
import ./bench
import ./chalk { Chalk }
import ./fling
import ./keepsake { KeepsakeView }
import ./knowledge { Forecast }
import ./layout { case_reach, grid_reach }
import ./scene { Scene }
import ./tug { Tug }

pub view Drawer(scene: Scene) {
  <g transform="translate(0 {case_reach})">
    <rect
      x={-case_reach}
      y="-20"
      width={2 * case_reach}
      height="100"
      rx="12"
      fill="url(#rosewood)"
    />
    <rect x={-case_reach} y="-20" width={2 * case_reach} height="100" rx="12" opacity="0.35"/>
    <rect x={-grid_reach - 3} y="9" width={2 * grid_reach + 6} height="62" rx="4" fill="#0c0503"/>
    <g
      class="drawer"
      class.open={scene.is_open()}
      class.rattling={scene.is_jolting and scene.latest is some(:held(_))}
    >
      <Tray is_filled={bench.attempt.is_open}/>
      <Front/>
    </g>
    <rect x={-case_reach + 12} width={2 * case_reach - 24} height="12" fill="#26140f"/>
  </g>
}

// A mouse pulls as soon as it grips the handle, but a finger or a pen may have come to scroll. A
// click with no count had no grip before it, and comes from something like a screen reader.
view Front() {
  var tug: Tug? = none

  live chalked = chalk.on_drawer.map(((bar, mark)) => "Bar {bars.name(bar)} {mark.name}")

  fn take_hold(event: PointerEvent) {
    if event.button != 0 { return }
    if event.touch or event.pen {
      @tug = Tug(event.id, event.client_x, event.client_y, fling.is_under_way)
    } else {
      bench.act(:pull)
    }
  }

  fn follow(event: PointerEvent, has_lifted: Bool = false) {
    var held = @tug else return
    if held.pointer != event.id { return }
    answer = held.follow(event.client_x, event.client_y, has_lifted)
    @tug = if has_lifted or answer is :pull { none } else { held }
    match answer {
      :wait => {}
      :pull => _ = bench.act(:pull)

      // A browser that scrolls by itself cancels the pointer, so this is for one that doesn't.
      :scroll(distance) => window.scroll_by(0, distance)
    }
  }

  <g
    class="front"
    role="button"
    aria-label="Pull the drawer"
    aria-describedby={if @chalked.is_empty() { none } else { "drawer-chalk" }}
    tabindex="0"
    on.pointerdown={take_hold(event)}
    on.pointermove={follow(event)}
    on.pointerup={follow(event, has_lifted: true)}
    on.pointercancel={@tug = none}
    on.click={if event.click_count == 0 { bench.act(:pull) }}
    on.keydown.enter={bench.act(:pull)}
    on.keydown.space.prevent={bench.act(:pull)}
  >
    <rect x={-grid_reach} y="12" width={2 * grid_reach} height="56" rx="3" fill="url(#walnut)"/>
    <rect class="stringing" x={-grid_reach + 8} y="19" width={2 * grid_reach - 16} height="42"/>
    <path d="M-62 34L-34 23H34L62 34L34 45H-34Z" fill="url(#brass)" stroke="#4a3010"/>
    <path class="handle-shadow" d="M-28 37C-30 68 30 68 28 37"/>
    <path class="handle" d="M-28 34C-30 64 30 64 28 34"/>
    for x in [-28, 28] {
      <circle cx={x} cy="34" r="5.5" fill="url(#brass)" stroke="#4a3010"/>
    }
    if not @chalked.is_empty() {
      <g id="drawer-chalk" role="img" aria-label={@chalked.join(", ")}>
        for index, (bar, mark) in chalk.on_drawer key bar {
          <LatchChalk index={index} bar={bar} mark={mark}/>
        }
      </g>
    }
  </g>
}

// A letter shares a patch of slate with its mark. Two fit on the left of the handle, and the third
// goes on its right.
view LatchChalk(index: Int, bar: Bar, mark: Forecast) {
  live left = -210 + 74 * index + (if index < 2 { 0 } else { 130 })

  <g class="latch-chalk" transform="translate({@left} 40)">
    <rect class="slate" y="-18" width="68" height="36" rx="6"/>
    <text x="17" y="12">{bars.name(bar)}</text>
    <g transform="translate(50 0) scale(1.2)"><Chalk forecast={mark}/></g>
  </g>
}

// The inside, which is hidden under the case until the drawer slides out.
view Tray(is_filled: Bool) {
  <rect x={-grid_reach + 4} y="-166" width={2 * grid_reach - 8} height="180" fill="url(#maple)"/>
  <rect x={-grid_reach + 15} y="-166" width={2 * grid_reach - 30} height="170" fill="url(#velvet)"/>
  if is_filled {
    <g transform="translate(-88 -68) scale(1.1)">
      <KeepsakeView keepsake={keepsake.inside(bench.design)}/>
    </g>
    <g transform="translate(92 -68) rotate(-7)">
      <rect x="-66" y="-39" width="140" height="90" opacity="0.4"/>
      <rect x="-70" y="-45" width="140" height="90" fill="#f3e7cb"/>
      <path d="M-70-45L0 6L70-45" fill="#e9d9b5" stroke="#b39b6c"/>
      <circle cy="6" r="12" fill="#a82a20" stroke="#7d1b14" stroke-width="3"/>
    </g>
  }
}
