// One bar, with an end to push on each side of the lid.
import ./bars { Bar, Move, Way, is_lettered }
import ./bench
import ./layout { bar_reach, bar_width }
import ./scene { Scene }
import ./shapes { Sliding }
import ./words

// Every bar is drawn lying across. Swapping x and y stands a numbered one upright.
pub view Along(bar: Bar, children: view()) {
  live turn = if is_lettered(bar) { "" } else { "matrix(0 1 1 0 0 0)" }

  <g transform="{@turn} translate(0 {layout.track(bar)})">children()</g>
}

pub view Plank(reach: Int, ...rect) {
  <rect x={-reach} y={-bar_width / 2} width={2 * reach} height={bar_width} rx="5" .../>
}

// The groove in the case that a bar runs in.
pub view Channel(bar: Bar) {
  <Along bar={bar}><Plank class="channel" reach={bar_reach + layout.step}/></Along>
}

pub view BarView(bar: Bar, scene: Scene) {
  live strain = if scene.refused() is some(move) and move.bar == bar { move.way.sign } else { 0 }

  <Sliding bar={bar} pose={scene.pose}>
    <g
      class="bar"
      class.numbered={not is_lettered(bar)}
      class.blocker={scene.blocker() == bar}
      class.trembling={scene.is_jolting and scene.blocker() == bar}
      class.straining={scene.is_jolting and @strain != 0}
      style.--strain={@strain}
      data-name={bars.name(bar)}
    >
      <Along bar={bar}>
        <Plank class="wood" reach={bar_reach}/>
        <Plank class="edge" reach={bar_reach}/>
      </Along>
      for way in Way.all.reversed() { <End move={Move { bar, way }}/> }
    </g>
  </Sliding>
}

// The end that a finger would press to make this move.
view End(move: Move) {
  live along = -move.way.sign * (bar_reach - 26)
  live track = layout.track(move.bar)
  live place = if is_lettered(move.bar) { "{@along} {@track}" } else { "{@track} {@along}" }
  live angle =
    (if is_lettered(move.bar) { 0 } else { 90 }) + (if move.way == :back { 180 } else { 0 })

  <g
    class="bar-end"
    transform="translate({@place})"
    role="button"
    aria-label="Push bar {bars.name(move.bar)} {words.direction(move)}"
    tabindex={if move.way == :forth { 0 } else { -1 }}
    on.click={bench.act(:push(move))}
    on.keydown.enter={bench.act(:push(move))}
    on.keydown.space.prevent={bench.act(:push(move))}
  >
    <g transform="rotate({@angle})">
      <rect class="reach" x="-48" y="-37" width="98" height="74"/>
      <rect class="pad" x="-23" y="-27" width="38" height="54" rx="4"/>
      <path class="arrow" d="M-19-7l6 7l-6 7"/>
    </g>
    <text y="8">{bars.name(move.bar)}</text>
  </g>
}
