// The tracing sheet: a plan of the whole lid, a close-up of one crossing, and a key to the marks.
import ./bars { all_crossings, bar_count, is_lettered }
import ./bench
import ./close_up { CloseUp, Swatch }
import ./layout
import ./lock { Mark }
import ./preferences
import ./scene { Scene }
import ./shapes { At, Panel }
import ./sketch { Medium, Stroke }
import ./tracing { StrokeView, ToothMark, Tracing }
import ./words

const label_margin = -261

// A pointer chooses a crossing here, and a keyboard chooses one with the picker.
view Plan(scene: Scene) {
  <svg class="plan" viewBox="-276 -276 528 522" role="img" aria-label="A plan of the lid">
    for bar in 0..bar_count {
      <text
        class.blamed={scene.blocker() == bar}
        x={if is_lettered(bar) { label_margin } else { layout.track(bar) }}
        y={if is_lettered(bar) { layout.track(bar) } else { label_margin }}
      >
        {bars.name(bar)}
      </text>
    }
    <Tracing scene={scene}/>
    for i, crossing in all_crossings key i {
      <At point={layout.middle(crossing)}>
        <Panel
          class="crossing"
          role="presentation"
          class.chosen={crossing == bench.close_up}
          data-crossing={crossing.name()}
          reach={layout.bar_spacing / 2}
          rx="9"
          transform="translate(0 {layout.offset(crossing.numbered, scene.pose).y})"
          on.click={bench.look_at(crossing)}
        />
      </At>
    }
  </svg>
}

view CrossingPicker() {
  fn pick(name: Str) {
    if all_crossings.first_where(it => it.name() == name) is some(found) { bench.look_at(found) }
  }

  <label class="picker">
    "Crossing"
    <select value={bench.close_up.name()} on.change={pick(value)}>
      for i, crossing in all_crossings key i {
        <option value={crossing.name()}>{crossing.name()}</option>
      }
    </select>
  </label>
}

view Key() {
  <ul class="key">
    <li><span><Swatch><ToothMark is_suspected={true}/></Swatch></span>"where the tooth is"</li>
    for medium in Medium.all.reversed() {
      for mark in Mark.all {
        stroke = Stroke { mark, medium }
        <li><span><Swatch><StrokeView stroke={stroke}/></Swatch></span>{words.meaning(stroke)}</li>
      }
    }
  </ul>
}

pub view Sheet(scene: Scene) {
  <section class="paper tracing-sheet" aria-label="Tracing sheet">
    <Plan scene={scene}/>
    <div class="margin">
      <div>
        <CrossingPicker/>
        <CloseUp crossing={bench.close_up} scene={scene}/>
      </div>
      <div>
        if bench.attempt.is_open {
          <p>"Wrong guesses are inked over, or crossed out on the plan."</p>
          <p>"Guesses where there's no tooth aren't scored or crossed out."</p>
        } else {
          <p>"Tap a square here to pencil a notch, and again for wood."</p>
        }
        <Key/>
      </div>
    </div>
  </section>
}

view Switch(is_on: Bool, on.flip: Bool, children: view()) {
  <label>
    <input type="checkbox" role="switch" checked={is_on} on.change={on.flip(checked)}/>
    children()
  </label>
}

pub view SheetOptions() {
  <div class="row options">
    <Switch
      is_on={preferences.chosen.has_tracing_on_lid}
      on.flip={preferences.set_tracing_on_lid(value)}
    >
      "Lay the tracing on the lid"
    </Switch>
    <Switch is_on={preferences.chosen.inks_what_is_felt} on.flip={preferences.set_inking(value)}>
      "Ink what I've felt"
    </Switch>
    <Switch is_on={preferences.chosen.has_chalk} on.flip={preferences.set_chalk(value)}>
      "Chalk the bars"
    </Switch>
  </div>
}
