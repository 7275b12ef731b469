import widgets/dialog
import widgets/tooltips { Tooltips }
import ./bench
import ./box_view { BoxView }
import ./chalk { ChalkKey }
import ./commands
import ./double_tap  // It listens by itself.
import ./letter { Letter }
import ./masthead { Masthead }
import ./notices { Notices }
import ./places { Places }
import ./preferences
import ./replay
import ./replay_controls { ReplayControls }
import ./report { Report, Tools }
import ./saves
import ./shelf { Shelf }
import ./sheet { Sheet, SheetOptions }

// Start over always asks first.
claim before bench.start_over() { dialog.confirm returned true }

// The shelf is saved by just two functions, and never without first looking for newer work.
claim before saves.save() { saves.read_the_shelf called }
claim before saves.save_order() { saves.read_the_shelf called }

// Only an order, which first picks an unused box, puts one on the shelf whatever that costs.
claim before saves.save_order() { Shelf.unused returned _ }
claim never uses Shelf.put_at_any_cost except [saves.save_order, Shelf.put_if_worth_the_cost]
claim never uses Shelf.put_if_worth_the_cost except [saves.save]

claim never uses Storage.set except [
  saves.save,
  saves.save_order,
  preferences.set_inking,
  preferences.set_tracing_on_lid,
  preferences.set_sound,
  preferences.set_chalk,
]

// A browser has no lock on its storage, but a player uses one tab at a time. So only the page's
// views save, and not a file's own tasks, or news from another tab.
claim never uses Storage.set except [Page]

view Page() {
  <main class="dark" class.moving={replay.scene.is_jolting} on.keydown={commands.press(event)}>
    <Masthead/>
    <div class="stage"><BoxView scene={replay.scene} is_clear={replay.is_clear}/></div>
    <div class="desk">
      <Report scene={replay.scene}/>
      <Notices/>
      if bench.attempt.is_open {
        <ReplayControls/>
        <Letter/>
      } else {
        <Tools/>
        <ChalkKey/>
        <Places/>
      }
      <Sheet scene={replay.scene}/>
      <SheetOptions/>
    </div>
    <dialog.ConfirmDialog/>
    <Tooltips/>
  </main>
}
