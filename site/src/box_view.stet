// The whole box, seen from above and a little in front.
import ./bar_view { BarView, Channel }
import ./bars { bar_count }
import ./bench
import ./drawer { Drawer }
import ./layout { case_reach }
import ./lid { Lid }
import ./materials { Materials }
import ./mechanism { Mechanism }
import ./preferences
import ./scene { Scene }
import ./shapes { Panel }
import ./tracing { Tracing }

pub view BoxView(scene: Scene, is_clear: Bool) {
  <div class="frame">
    <svg class="box" viewBox="-366 -366 732 816" role="group" aria-label="The box">
      <Materials/>
      <g class="whole" class.clear={is_clear} class.open={scene.is_open()}>
        <rect x="-352" y="-340" width="722" height="792" rx="20" opacity="0.6" filter="url(#soft)"/>
        <Drawer scene={scene}/>
        <Panel
          reach={case_reach}
          rx="12"
          fill="url(#rosewood)"
          stroke="#7a5034"
          stroke-width="1.5"
        />
        for bar in 0..bar_count { <Channel bar={bar}/> }
        for bar in 0..bar_count { <BarView bar={bar} scene={scene} is_clear={is_clear}/> }
        <g class="lid"><Lid seed={bench.design.number}/></g>
        if is_clear {
          <Panel class="glass" reach={layout.lid_reach} rx="7"/>
          <Mechanism lock={bench.attempt.lock} scene={scene}/>
        } else if preferences.chosen.has_tracing_on_lid {
          <Panel class="vellum" reach={layout.lid_reach - 16} rx="2"/>
          <Tracing scene={scene}/>
        }
        if not is_clear and scene.blocker() is some(bar) {
          <Shiver bar={bar} is_jolting={scene.is_jolting}/>
        }
        if scene.knock() is some(square) {
          at = layout.middle(square.crossing)
          <circle
            class="knock"
            cx={at.x}
            cy={at.y + layout.offset(square.crossing.numbered, scene.pose).y}
            r="40"
          />
        }
      </g>
    </svg>
    <div class="scroll-patch"></div>
  </div>
}

// A trembling bar shows through the lid, which leads the eye to its two ends.
view Shiver(bar: bars.Bar, is_jolting: Bool) {
  <g class="shiver" class.strong={is_jolting}>
    <bar_view.Along bar={bar}><bar_view.Plank reach={layout.lid_reach}/></bar_view.Along>
  </g>
}
