import widgets/dialog
import widgets/tooltips { Tooltips }
import ./bench
import ./box_view { BoxView }
import ./commands
import ./letter { Letter }
import ./masthead { Masthead }
import ./replay
import ./replay_controls { ReplayControls }
import ./report { Report, Tools }
import ./sheet { Sheet, SheetOptions }

// No handler starts a box over without asking, or saves without first looking for newer work.
claim before bench.start_over() { dialog.confirm returned true }
claim before bench.save() { bench.read_the_shelf called }

view Page() {
  <main class="dark" class.moving={replay.scene.is_jolting} on.keydown={commands.press(event)}>
    <Masthead/>
    <div class="stage"><BoxView scene={replay.scene} is_clear={replay.is_clear}/></div>
    <div class="desk">
      <Report scene={replay.scene}/>
      if bench.attempt.is_open {
        <ReplayControls/>
        <Letter/>
      } else {
        <Tools/>
      }
      <Sheet scene={replay.scene}/>
      <SheetOptions/>
    </div>
    <dialog.ConfirmDialog/>
    <Tooltips/>
  </main>
}
