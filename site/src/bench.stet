// The box that's on the bench, and what the player has done to it. saves.stet keeps it.
import router
import ./attempt { Attempt, Deed, Outcome }
import ./bars { Crossing, Move, Square }
import ./maker { Design, Grade }
import ./notices
import ./pins { Pin, Pins, Place }
import ./preferences
import ./saves
import ./scene { Scene }
import ./shelf { Work }
import ./sketch { Sketch }
import ./solver
import ./sound
import ./walk

const first_design = Design { grade: :apprentice, number: 1 }

pub var design = linked_design() else saves.shelved.works.first()?.design else first_design
pub live puzzle = maker.build(@design)

pub var attempt = Attempt(@puzzle)
pub var sketch = Sketch {}
pub var close_up = bars.all_crossings[0]
pub var hints_taken = 0
var pinned = Pins {}

// The shortest way to the drawer, from when the player asks until their next deed.
pub var hint: List<Move>? = none

live ink = if preferences.chosen.inks_what_is_felt { @attempt.felt() } else { Map() }
pub live strokes = @sketch.under_ink(@ink)

pub live crossed_out: List<Square> = if @attempt.is_open {
  @sketch.crossed_out(@ink, @attempt.lock)
} else {
  []
}

pub live places: List<Place> = [Place { pin: none, pose: @attempt.start }] + @pinned.places()
pub live can_pin = @pinned.next(@attempt) is not none

pub live scene = Scene.after(@attempt, @attempt.history.size, jolt.running)

// Pushes and pulls.

// The box shakes for as long as this runs.
action jolt() {
  restart if running

  await sleep(500ms)
}

pub fn act(deed: Deed) -> ignorable Outcome? {
  // Nothing, chalk included, keeps a push or a pull from the box.
  claim carry_out(deed) called

  walk.end()
  saves.read_the_shelf(ends_notices: true)
  carry_out(deed)
}

// Every push and pull comes here, once the shelf has been read.
pub fn carry_out(deed: Deed) -> ignorable Outcome? {
  claim Attempt.act(deed: deed) returned result
  claim if result is some(outcome) { sound.play(outcome) called }

  outcome = try @attempt.act(deed)
  if outcome is :knocked(_, _, square) { @close_up = square.crossing }
  @hint = none
  walk.forget_arrival()
  jolt()
  sound.play(outcome)
  saves.save()
  outcome
}

pub fn step_back() {
  walk.end()
  saves.read_the_shelf(ends_notices: @attempt.step_back() is not none)

  // The reading may have brought in another tab's steps, so this has to ask again.
  if @attempt.step_back() is some(move) { carry_out(:push(move)) }
}

// Hints, the pencil and pins.

pub fn ask_for_hint() {
  walk.end()
  saves.read_the_shelf()
  if @hint is not none or @attempt.is_open { return }
  @hint = solver.shortest_way(@attempt.lock, @attempt.pose) else panic("every move can be undone")
  @hints_taken += 1
  saves.save()
}

pub fn look_at(crossing: Crossing) { @close_up = crossing }

pub fn pencil(square: Square) {
  saves.read_the_shelf()
  if @attempt.is_open { return }
  @sketch.pencil(square)
  saves.save()
}

pub fn add_pin() {
  saves.read_the_shelf()
  @pinned.add(@attempt)
  saves.save()
}

pub fn remove_pin(pin: Pin) {
  saves.read_the_shelf()
  @pinned.remove(pin)
  saves.save()
}

// Changes of box.

fn linked_design() -> Design? { Design.from_code(try router.query("box")) }

task resume {
  if router.query("box") is not none and linked_design() is none { notices.raise(:bad_link) }
  bring_out(@design)
}

// Puts a box on the bench as it was left. The address names it, so that it can be shared.
fn bring_out(chosen: Design) {
  saves.read_the_shelf(ends_notices: chosen != @design)
  lay_out(saves.shelved.work_on(chosen))
  router.replace("?box={chosen.code()}")
}

pub fn take_down(chosen: Design) {
  bring_out(chosen)
  saves.save()
}

// Loading the page saves nothing, so a box that has only been looked at isn't on the shelf yet. It
// still stays off, if it would cost a half-solved one.
pub fn shelve() {
  saves.read_the_shelf()
  saves.save()
}

pub fn make_new(grade: Grade) {
  bring_out(saves.shelved.unused(Design { grade, number: 1 + Random.below(maker.last_number) }))
  saves.save_order()
}

pub fn start_over() {
  saves.read_the_shelf()
  lay_out(Work { design: @design })
  saves.save()
}

// From saved work to the bench, and back.

pub fn lay_out(work: Work) {
  // Another tab's pencil mark or pin leaves a walk alone, and so does taking down the same box.
  if work.design != @design or work.deeds != @attempt.deeds() {
    walk.end()
    walk.forget_arrival()
  }

  jolt.stop()
  @design = work.design
  @attempt = work.attempt(@puzzle)
  @sketch = work.sketch()
  @pinned = work.pinned().in_reach(@attempt)
  @close_up = @attempt.last_knock()?.crossing else bars.all_crossings[0]
  @hints_taken = work.hints_taken
  @hint = none
}

pub fn work_so_far() -> Work { Work.of(@design, @attempt, @sketch, @hints_taken, @pinned) }
