import widgets/dialog
import widgets/tooltips { Tooltips }
import ./bench
import ./box_view { BoxView }
import ./commands
import ./letter { Letter }
import ./masthead { Masthead }
import ./replay
import ./replay_controls { ReplayControls }
import ./report { Report, Tools }
import ./sheet { Sheet, SheetOptions }

view Page() {
  <main class="dark" class.moving={replay.scene.is_jolting} on.keydown={commands.press(event)}>
    <Masthead/>
    <div class="stage"><BoxView scene={replay.scene} is_clear={replay.is_clear}/></div>
    <div class="desk">
      <Report scene={replay.scene}/>
      if bench.attempt.is_open {
        <ReplayControls/>
        <Letter/>
      } else {
        <Tools/>
      }
      <Sheet scene={replay.scene}/>
      <SheetOptions/>
    </div>
    <dialog.ConfirmDialog/>
    <Tooltips/>
  </main>
}
