// The box that's on the bench, and what the player has done to it.
import router
import ./attempt { Attempt, Deed, Outcome }
import ./bars { Bar, Crossing, Move, Square }
import ./knowledge { Forecast, Knowledge }
import ./maker { Design, Grade }
import ./notices
import ./pins { Pin, Pins, Place }
import ./preferences
import ./saves
import ./scene { Scene }
import ./shelf { Work }
import ./sketch { Sketch }
import ./solver
import ./sound
import ./ways

const first_design = Design { grade: :apprentice, number: 1 }

pub var design = linked_design() else saves.shelved.works.first()?.design else first_design
pub live puzzle = maker.build(@design)

pub var attempt = Attempt(@puzzle)
pub var sketch = Sketch {}
pub var close_up = bars.all_crossings[0]
pub var hints_taken = 0
var pinned = Pins {}

// The shortest way to the drawer, from when the player asks until their next deed.
pub var hint: List<Move>? = none

// The place that a walk has come to, until the next deed.
pub var arrived_at: Place? = none

live ink = if preferences.chosen.inks_what_is_felt { @attempt.felt() } else { Map() }
pub live strokes = @sketch.under_ink(@ink)

pub live crossed_out: List<Square> = if @attempt.is_open {
  @sketch.crossed_out(@ink, @attempt.lock)
} else {
  []
}

live known = Knowledge.of(@attempt.start, @attempt.history)
live heeded = if preferences.chosen.inks_what_is_felt { @known } else { Knowledge {} }

pub live has_chalk = preferences.chosen.has_chalk and not @attempt.is_open

pub fn chalk_on(move: Move) -> Forecast? {
  if not @has_chalk { return none }
  @heeded.forecast(@sketch, @attempt.pose, move)
}

// With ink off the letters stay, and only their marks forget what has been felt.
pub live chalk_on_drawer: List<(Bar, Forecast)> = if @has_chalk {
  @known.latch_bars().map(bar => (bar, @heeded.latch_forecast(@attempt.pose, bar)))
} else {
  []
}

pub live places: List<Place> = [Place { pin: none, pose: @attempt.start }] + @pinned.places()
pub live can_pin = @pinned.next(@attempt) is not none

// How many sure pushes away each of the places is.
pub live distances = ways.sure_ways(@attempt, @places.map(place => place.pose))
  .map(way => way?.size else panic("every place stays in reach"))

pub live scene = Scene.after(@attempt, @attempt.history.size, jolt.running)

fn linked_design() -> Design? { Design.from_code(try router.query("box")) }

task resume {
  if router.query("box") is not none and linked_design() is none { notices.raise(:bad_link) }
  bring_out(@design)
}

// Each step of a walk is saved, and could land on a move that's made in another tab at that
// instant.
task end_walk_on_leaving {
  loop {
    await Window.wait_for(["blur", "visibilitychange"])
    walk.stop()
  }
}

// The box shakes for as long as this runs.
action jolt() {
  restart if running

  await sleep(500ms)
}

pub fn act(deed: Deed) -> ignorable Outcome? {
  // Nothing, chalk included, keeps a push or a pull from the box.
  claim carry_out(deed) called

  walk.stop()
  saves.read_the_shelf(ends_notices: true)
  carry_out(deed)
}

fn carry_out(deed: Deed) -> ignorable Outcome? {
  claim Attempt.act(deed: deed) returned result
  claim if result is some(outcome) { sound.play(outcome) called }

  outcome = try @attempt.act(deed)
  if outcome is :knocked(_, _, square) { @close_up = square.crossing }
  @hint = none
  @arrived_at = none
  jolt()
  sound.play(outcome)
  saves.save()
  outcome
}

pub fn step_back() {
  walk.stop()
  saves.read_the_shelf(ends_notices: @attempt.step_back() is not none)

  // The reading may have brought in another tab's steps, so this has to ask again.
  if @attempt.step_back() is some(move) { carry_out(:push(move)) }
}

// The start has no pin.
pub fn walk_to(pin: Pin?) {
  saves.read_the_shelf(ends_notices: place_elsewhere(pin) is not none)

  // The reading may have moved the bars or the pins, so this has to ask again.
  if place_elsewhere(pin) is some(place) and not @attempt.is_open { walk(place) }
}

fn place_elsewhere(pin: Pin?) -> Place? {
  @places.first_where(place => place.pin == pin and place.pose != @attempt.pose)
}

// Each step is worked out from where the bars are just then, so none can be stale.
action walk(place: Place) {
  restart if running

  loop {
    carry_out(:push(ways.step_toward(@attempt, place.pose) else panic("a place stays in reach")))
    if @attempt.pose == place.pose { break }
    await sleep(250ms)
    saves.read_the_shelf(ends_notices: true)

    // News of another tab's move stops the walk, but it would still run on to its next wait.
    if not walk.running { return }
  }

  // Its pin may have been removed on the way.
  if @places.has(place) { @arrived_at = place }
}

pub fn ask_for_hint() {
  walk.stop()
  saves.read_the_shelf()
  if @hint is not none or @attempt.is_open { return }
  @hint = solver.shortest_way(@attempt.lock, @attempt.pose) else panic("every move can be undone")
  @hints_taken += 1
  saves.save()
}

pub fn look_at(crossing: Crossing) { @close_up = crossing }

pub fn pencil(square: Square) {
  saves.read_the_shelf()
  if @attempt.is_open { return }
  @sketch.pencil(square)
  saves.save()
}

pub fn add_pin() {
  saves.read_the_shelf()
  @pinned.add(@attempt)
  saves.save()
}

pub fn remove_pin(pin: Pin) {
  saves.read_the_shelf()
  @pinned.remove(pin)
  saves.save()
}

// Puts a box on the bench as it was left. The address names it, so that it can be shared.
fn bring_out(chosen: Design) {
  saves.read_the_shelf(ends_notices: chosen != @design)
  lay_out(saves.shelved.work_on(chosen))
  router.replace("?box={chosen.code()}")
}

pub fn take_down(chosen: Design) {
  bring_out(chosen)
  saves.save()
}

// Loading the page saves nothing, so a box that has only been looked at isn't on the shelf yet. It
// still stays off, if it would cost a half-solved one.
pub fn shelve() {
  saves.read_the_shelf()
  saves.save()
}

pub fn make_new(grade: Grade) {
  bring_out(saves.shelved.unused(Design { grade, number: 1 + Random.below(maker.last_number) }))
  saves.save_order()
}

pub fn start_over() {
  saves.read_the_shelf()
  lay_out(Work { design: @design })
  saves.save()
}

pub fn lay_out(work: Work) {
  // Another tab's pencil mark or pin leaves a walk alone, and so does taking down the same box.
  if work.design != @design or work.deeds != @attempt.deeds() {
    walk.stop()
    @arrived_at = none
  }

  jolt.stop()
  @design = work.design
  @attempt = work.attempt(@puzzle)
  @sketch = work.sketch()
  @pinned = work.pinned().in_reach(@attempt)
  @close_up = @attempt.last_knock()?.crossing else bars.all_crossings[0]
  @hints_taken = work.hints_taken
  @hint = none
}

pub fn work_so_far() -> Work { Work.of(@design, @attempt, @sketch, @hints_taken, @pinned) }
