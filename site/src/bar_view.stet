// One bar, with an end to push on each side of the lid.
import ./bar_end { BarEnd }
import ./bars { Bar, Move, Way, is_lettered }
import ./chalk
import ./layout { bar_reach, bar_width }
import ./scene { Scene }
import ./shapes { Sliding }
import ./words

// Every bar is drawn lying across. Swapping x and y stands a numbered one upright.
pub view Along(bar: Bar, children: view()) {
  live turn = if is_lettered(bar) { "" } else { "matrix(0 1 1 0 0 0)" }

  <g transform="{@turn} translate(0 {layout.track(bar)})">children()</g>
}

pub view Plank(reach: Int, ...rect) {
  <rect x={-reach} y={-bar_width / 2} width={2 * reach} height={bar_width} rx="5" .../>
}

// The groove in the case that a bar runs in.
pub view Channel(bar: Bar) {
  <Along bar={bar}><Plank class="channel" reach={bar_reach + layout.step}/></Along>
}

// Its children slide, strain and tremble with the bar.
pub view Carried(bar: Bar, scene: Scene, children: view()) {
  live strain = if scene.refused() is some(move) and move.bar == bar { move.way.sign } else { 0 }

  <Sliding bar={bar} pose={scene.pose}>
    <g
      class="bar"
      class.numbered={not is_lettered(bar)}
      class.blocker={scene.blocker() == bar}
      class.trembling={scene.is_jolting and scene.blocker() == bar}
      class.straining={scene.is_jolting and @strain != 0}
      style.--strain={@strain}
      data-name={bars.name(bar)}
    >
      children()
    </g>
  </Sliding>
}

pub view BarView(bar: Bar, scene: Scene, is_clear: Bool) {
  // The arrow keys push both ways from one end, so a screen reader is told of both on coming to it.
  live chalked = Way.all.filter_map(way => {
    move = Move { bar, way }
    "{words.direction(move)} {(try chalk.on_bar_end(move)).name}"
  })

  <Carried bar={bar} scene={scene}>
    <Along bar={bar}>
      <Plank class="wood" class.clear={is_clear} reach={bar_reach}/>
      <Plank class="edge" class.clear={is_clear} reach={bar_reach}/>
    </Along>
    <g role="group" aria-label={(["Bar {bars.name(bar)}"] + @chalked).join(", ")}>
      for way in Way.all.reversed() { <BarEnd move={Move { bar, way }}/> }
    </g>
  </Carried>
}
