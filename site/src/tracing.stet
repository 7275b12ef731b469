// The drawing on the tracing sheet. Its strips and teeth slide as the real bars do, so it works as
// a model of the lock.
import ./bar_view { Along, Plank }
import ./bars { Bar, Crossing, Square, all_crossings, bar_count, bars_each_way }
import ./bench
import ./layout { grid_reach }
import ./lock { Mark }
import ./scene { Scene }
import ./shapes { At, Panel, Sliding }
import ./sketch { Medium, Stroke }

table outline(mark: Mark, medium: Medium) -> Str {
  _      | :ink    => "M-7.5-7.5h15v15h-15Z"
  :notch | :pencil => "M-6.5-5Q0-6.5 6-5.5Q5 0 6 6Q0 5-5.5 6Q-6.2 0-5-7"
  :wood  | :pencil => "M-6-2L-2-6L-6 2L2-6L-6 6L6-6L-2 6L6-2L2 6L6 2"
}

pub view StrokeView(stroke: Stroke) {
  <path class="{stroke.medium.name} {stroke.mark.name}" d={outline(stroke.mark, stroke.medium)}/>
}

// It's only a dot until something is marked at its crossing, since there may be no tooth there.
pub view ToothMark(is_suspected: Bool) {
  <circle class="tooth" class.suspected={is_suspected} r={if is_suspected { 4.0 } else { 1.6 }}/>
}

view Strip(bar: Bar, knock: Square?) {
  <Along bar={bar}><Plank class="strip" reach={grid_reach + 4}/></Along>
  for i, crossing in all_crossings if crossing.numbered == bar key i {
    <At point={layout.middle(crossing)}>
      <path class="ruling" d="M-24-24h48v48h-48ZM-8-24v48M8-24v48M-24-8h48M-24 8h48"/>
    </At>
  }
  for square, stroke in bench.strokes if square.crossing.numbered == bar {
    <At point={layout.middle_of_square(square)}><StrokeView stroke={stroke}/></At>
  }
  for i, square in bench.crossed_out if square.crossing.numbered == bar key i {
    <At point={layout.middle_of_square(square)}><path class="mistake" d="M-7-7L7 7M7-7L-7 7"/></At>
  }
  if knock is some(square) and square.crossing.numbered == bar {
    <At point={layout.middle_of_square(square)}><Panel class="knocked" reach={9} rx="2"/></At>
  }
}

pub view Tracing(scene: Scene) {
  <g class="tracing">
    for bar in 0..bars_each_way {
      <Sliding bar={bar} pose={scene.pose}>
        <Along bar={bar}><Plank class="band" reach={grid_reach + 10}/></Along>
      </Sliding>
    }
    for bar in bars_each_way..bar_count {
      <Sliding bar={bar} pose={scene.pose}><Strip bar={bar} knock={scene.knock()}/></Sliding>
    }
    for i, crossing in all_crossings key i {
      <Sliding bar={crossing.lettered} pose={scene.pose}>
        <At point={layout.middle(crossing)}><ToothMark is_suspected={is_marked(crossing)}/></At>
      </Sliding>
    }
  </g>
}

pub fn is_marked(crossing: Crossing) -> Bool {
  bench.strokes.any((square, _) => square.crossing == crossing)
}
