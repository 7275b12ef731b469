// The box that's on the bench, and what the player has done to it.
import router
import storage
import ./attempt { Attempt, Deed, Outcome }
import ./bars { Bar, Crossing, Move, Square }
import ./knowledge { Forecast, Knowledge }
import ./maker { Design, Grade }
import ./notices
import ./pins { Pin, Pins, Place }
import ./preferences
import ./scene { Scene }
import ./shelf { Shelf, Work }
import ./sketch { Sketch }
import ./solver
import ./sound
import ./ways

const first_design = Design { grade: :apprentice, number: 1 }

// The shelf is kept in :unsent, which outlasts a killed browser. Until it's first saved there, it's
// whatever an earlier version of the page left in :local.
live earlier =
  storage.slot("shelf", Shelf {}, from_text: Shelf.from_text, on.outside_change: catch_up())

live saved = storage.slot(
  "shelf",
  @earlier.value,
  from_text: Shelf.from_text,
  area: :unsent,
  on.outside_change: catch_up(),
)

pub live works = @saved.value.works
pub live next_to_go = @saved.value.next_to_go().map(at => @works[at].design)

pub var design = linked_design() else @works.first()?.design else first_design
pub live puzzle = maker.build(@design)

pub var attempt = Attempt(@puzzle)
pub var sketch = Sketch {}
pub var close_up = bars.all_crossings[0]
pub var hints_taken = 0
var pinned = Pins {}

// The shortest way to the drawer, from when the player asks until their next deed.
pub var hint: List<Move>? = none

// The place that a walk has come to, until the next deed.
pub var arrived_at: Place? = none

live ink = if preferences.chosen.inks_what_is_felt { @attempt.felt() } else { Map() }
pub live strokes = @sketch.under_ink(@ink)

pub live crossed_out: List<Square> = if @attempt.is_open {
  @sketch.crossed_out(@ink, @attempt.lock)
} else {
  []
}

live known = Knowledge.of(@attempt.start, @attempt.history)
live heeded = if preferences.chosen.inks_what_is_felt { @known } else { Knowledge {} }

pub live has_chalk = preferences.chosen.has_chalk and not @attempt.is_open

pub fn chalk_on(move: Move) -> Forecast? {
  if not @has_chalk { return none }
  @heeded.forecast(@sketch, @attempt.pose, move)
}

// With ink off the letters stay, and only their marks forget what has been felt.
pub live chalk_on_drawer: List<(Bar, Forecast)> = if @has_chalk {
  @known.latch_bars().map(bar => (bar, @heeded.latch_forecast(@attempt.pose, bar)))
} else {
  []
}

pub live places: List<Place> = [Place { pin: none, pose: @attempt.start }] + @pinned.places()
pub live can_pin = @pinned.next(@attempt) is not none

// How many sure pushes away each of the places is.
pub live distances = ways.sure_ways(@attempt, @places.map(place => place.pose))
  .map(way => way?.size else panic("every place stays in reach"))

pub live scene = Scene.after(@attempt, @attempt.history.size, jolt.running)

fn linked_design() -> Design? { Design.from_code(try router.query("box")) }

task resume {
  if router.query("box") is not none and linked_design() is none { notices.raise(:bad_link) }
  bring_out(@design)
}

// A slot doesn't call `catch_up` for a text that it can read nothing of.
task watch_for_damage {
  restart on @saved.is_unreadable, @earlier.is_unreadable

  look_for_damage()
}

// Each step of a walk is saved, and could land on a move that's made in another tab at that
// instant.
task end_walk_on_leaving {
  loop {
    await Window.wait_for(["blur", "visibilitychange"])
    walk.stop()
  }
}

// The box shakes for as long as this runs.
action jolt() {
  restart if running

  await sleep(500ms)
}

// The notices go before the shelf is read, so that any damage that's found there is still reported.
pub fn act(deed: Deed) -> ignorable Outcome? {
  // Nothing, chalk included, keeps a push or a pull from the box.
  claim carry_out(deed) called

  walk.stop()
  notices.clear()
  read_the_shelf()
  carry_out(deed)
}

fn carry_out(deed: Deed) -> ignorable Outcome? {
  claim Attempt.act(deed: deed) returned result
  claim if result is some(outcome) { sound.play(outcome) called }

  outcome = try @attempt.act(deed)
  if outcome is :knocked(_, _, square) { @close_up = square.crossing }
  @hint = none
  @arrived_at = none
  jolt()
  sound.play(outcome)
  save()
  outcome
}

pub fn step_back() {
  walk.stop()
  if @attempt.step_back() is not none { notices.clear() }
  read_the_shelf()
  if @attempt.step_back() is some(move) { carry_out(:push(move)) }
}

// The start has no pin.
pub fn walk_to(pin: Pin?) {
  if place_elsewhere(pin) is not none { notices.clear() }
  read_the_shelf()
  if place_elsewhere(pin) is some(place) and not @attempt.is_open { walk(place) }
}

fn place_elsewhere(pin: Pin?) -> Place? {
  @places.first_where(place => place.pin == pin and place.pose != @attempt.pose)
}

// Each step is worked out from where the bars are just then, so none can be stale.
action walk(place: Place) {
  restart if running

  loop {
    carry_out(:push(ways.step_toward(@attempt, place.pose) else panic("a place stays in reach")))
    if @attempt.pose == place.pose { break }
    await sleep(250ms)
    notices.clear()
    read_the_shelf()

    // News of another tab's move stops the walk, but it would still run on to its next wait.
    if not walk.running { return }
  }

  // Its pin may have been removed on the way.
  if @places.has(place) { @arrived_at = place }
}

pub fn ask_for_hint() {
  walk.stop()
  read_the_shelf()
  if @hint is not none or @attempt.is_open { return }
  @hint = solver.shortest_way(@attempt.lock, @attempt.pose) else panic("every move can be undone")
  @hints_taken += 1
  save()
}

pub fn look_at(crossing: Crossing) { @close_up = crossing }

pub fn pencil(square: Square) {
  read_the_shelf()
  if @attempt.is_open { return }
  @sketch.pencil(square)
  save()
}

pub fn add_pin() {
  read_the_shelf()
  @pinned.add(@attempt)
  save()
}

pub fn remove_pin(pin: Pin) {
  read_the_shelf()
  @pinned.remove(pin)
  save()
}

// Puts a box on the bench as it was left. The address names it, so that it can be shared.
fn bring_out(chosen: Design) {
  read_the_shelf()
  lay_out(@saved.value.work_on(chosen))
  router.replace("?box={chosen.code()}")
}

fn change_to(chosen: Design) {
  if chosen != @design { notices.clear() }
  bring_out(chosen)
}

pub fn take_down(chosen: Design) {
  change_to(chosen)
  save()
}

// Loading the page saves nothing, so a box that has only been looked at isn't on the shelf yet. It
// still stays off, if it would cost a half-solved one.
pub fn shelve() {
  read_the_shelf()
  save()
}

pub fn make_new(grade: Grade) {
  change_to(@saved.value.unused(Design { grade, number: 1 + Random.below(maker.last_number) }))
  save_order()
}

pub fn start_over() {
  read_the_shelf()
  lay_out(Work { design: @design })
  save()
}

fn lay_out(work: Work) {
  // Another tab's pencil mark or pin leaves a walk alone, and so does taking down the same box.
  if work.design != @design or work.deeds != @attempt.deeds() {
    walk.stop()
    @arrived_at = none
  }

  jolt.stop()
  @design = work.design
  @attempt = work.attempt(@puzzle)
  @sketch = work.sketch()
  @pinned = work.pinned().in_reach(@attempt)
  @close_up = @attempt.last_knock()?.crossing else bars.all_crossings[0]
  @hints_taken = work.hints_taken
  @hint = none
}

fn work_so_far() -> Work { Work.of(@design, @attempt, @sketch, @hints_taken, @pinned) }

// A tab that was frozen can miss another's save. So whatever leads to a save begins with this, or
// it would write an old game over a newer one. If there's news, the slot calls `catch_up` at once.
fn read_the_shelf() {
  was_unreadable = @saved.is_unreadable
  @saved.read_again()
  if @saved.is_unreadable and not was_unreadable { notices.raise(:lost_work) }
}

fn save() {
  work = work_so_far()
  @saved.change(it => it.put_if_worth_the_cost(work))
}

// A box that has just been ordered is untouched, but the workshop has warned of what it would cost.
fn save_order() {
  work = work_so_far()
  @saved.change(it => it.put_at_any_cost(work))
}

fn look_for_damage() {
  text = Storage.get(:unsent, "shelf") else Storage.get(:local, "shelf") else return
  if shelf.is_damaged(text) { notices.raise(:lost_work) }
}

// Another tab has saved, and it may have the same box on its bench.
fn catch_up() {
  look_for_damage()
  work = @works.first_where(it => it.design == @design) else return
  if work != work_so_far() { lay_out(work) }
}
