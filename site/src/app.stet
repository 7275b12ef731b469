import widgets/dialog
import ./bench
import ./box_view { BoxView }
import ./letter { Letter }
import ./replay
import ./replay_controls { ReplayControls }
import ./report { Report, Tools }
import ./sheet { Sheet, SheetOptions }
import ./workshop { Workshop }

view Page() {
  var is_in_workshop = false

  <main class="dark" class.moving={replay.scene.is_jolting}>
    <header>
      <hgroup>
        <h1>"The Cabinetmaker's Last Box"</h1>
        <p>{bench.design.title()}</p>
      </hgroup>
      <button class.primary={bench.attempt.is_open} on.click={@is_in_workshop = true}>"Another box"</button>
    </header>
    <div class="stage"><BoxView scene={replay.scene} is_clear={replay.is_clear}/></div>
    <div class="desk">
      <Report scene={replay.scene}/>
      if bench.attempt.is_open {
        <ReplayControls/>
        <Letter/>
      } else {
        <Tools/>
      }
      <Sheet scene={replay.scene}/>
      <SheetOptions/>
    </div>
    if @is_in_workshop { <Workshop on.close={@is_in_workshop = false}/> }
    <dialog.ConfirmDialog/>
  </main>
}
