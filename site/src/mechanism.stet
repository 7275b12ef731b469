// The notches, teeth and latches, which are only drawn once the wood has turned clear.
import ./bar_view { Carried }
import ./layout { Point, grid_reach, step }
import ./lock { Latch, Lock, Tooth }
import ./scene { Scene }
import ./shapes { At, Panel }

view Notches(tooth: Tooth) {
  for i, square in tooth.crossing.squares() key i {
    if tooth.notches[square.column][square.row] {
      <At point={layout.middle_of_square(square)}><Panel class="cut" reach={step / 2}/></At>
    }
  }
}

// The hook is part of the drawer. The bar's peg stands in front of it at all but the last stop.
view LatchView(latch: Latch, scene: Scene) {
  live side = latch.release.sign
  live y = layout.track(latch.bar)

  <g class="hook" class.released={latch.is_released(scene.pose)} class.open={scene.is_open()}>
    <path
      transform="translate({@side * grid_reach} {@y}) scale({@side} 1)"
      d="M-3-34h9v15h26v10H-3Z"
    />
  </g>
  <Carried bar={latch.bar} scene={scene}>
    <At point={Point { x: @side * (grid_reach + 24), y: @y }}><circle class="brass" r="6"/></At>
  </Carried>
}

pub view Mechanism(lock: Lock, scene: Scene) {
  <g class="mechanism">
    <path
      class="drawer-walls"
      class.open={scene.is_open()}
      d="M{-grid_reach} {layout.case_reach}V{-grid_reach - 14}H{grid_reach}V{layout.case_reach}"
    />
    for i, tooth in lock.teeth key i {
      <g data-tooth={tooth.crossing.name()}>
        <Carried bar={tooth.crossing.numbered} scene={scene}><Notches tooth={tooth}/></Carried>
        <Carried bar={tooth.crossing.lettered} scene={scene}>
          <At point={layout.middle(tooth.crossing)}><circle class="brass" r="5"/></At>
        </Carried>
      </g>
    }
    for latch in lock.latches key latch.bar { <LatchView latch={latch} scene={scene}/> }
  </g>
}
