// One crossing of the tracing sheet, large enough to pencil on.
import ./bars { Crossing, Square, name }
import ./bench
import ./scene { Scene }
import ./sketch { Stroke }
import ./tracing { StrokeView, ToothMark }
import ./words

pub view Swatch(children: view()) {
  <svg viewBox="-8 -8 16 16" aria-hidden="true">children()</svg>
}

view SquareButton(square: Square, scene: Scene) {
  live stroke: Stroke? = bench.strokes.get(square)

  <button
    class="plain"
    class.knocked={scene.knock() == square}
    aria-label="{words.square_name(square)}: {@stroke.map(words.meaning) else "blank"}"
    aria-current={
      if square.crossing.square_at(scene.pose) == square { "location" } else { "false" }
    }
    disabled={@stroke?.medium == :ink or bench.attempt.is_open}
    on.click={bench.pencil(square)}
  >
    if @stroke is some(stroke) { <Swatch><StrokeView stroke={stroke}/></Swatch> }
  </button>
}

pub view CloseUp(crossing: Crossing, scene: Scene) {
  live under_tooth = crossing.square_at(scene.pose)

  <div
    class="close-up"
    role="group"
    aria-label="Close-up of {crossing.name()}"
    style.--column={@under_tooth.column}
    style.--row={@under_tooth.row}
  >
    <div class="band"><b>{name(crossing.lettered)}</b></div>
    <div class="strip">
      <b>{name(crossing.numbered)}</b>
      for i, square in crossing.squares() key i { <SquareButton square={square} scene={scene}/> }
    </div>
    <div class="tooth">
      <Swatch><ToothMark is_suspected={tracing.is_marked(crossing)}/></Swatch>
    </div>
  </div>
}
