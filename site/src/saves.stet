// The shelf in the browser's storage, which every tab shares.
//
// Whatever changes the bench goes in three steps: `read_the_shelf`, the change, and `save`.
import storage
import ./bench
import ./notices
import ./shelf { Shelf }

// The shelf is kept in :unsent, which outlasts a killed browser. Until it's first saved there, it's
// whatever an earlier version of the page left in :local.
live earlier =
  storage.slot("shelf", Shelf {}, from_text: Shelf.from_text, on.outside_change: catch_up())

live saved = storage.slot(
  "shelf",
  @earlier.value,
  from_text: Shelf.from_text,
  area: :unsent,
  on.outside_change: catch_up(),
)

pub live shelved = @saved.value

// A tab that was frozen can miss another's save, and would then write an old game over a newer one.
// If there's news, the slot calls `catch_up` at once, so the bench may be different after this.
//
// A push, a pull or a change of box ends the notices. They go before the reading, so that any
// damage that it finds is still reported.
pub fn read_the_shelf(ends_notices: Bool = false) {
  if ends_notices { notices.clear() }
  was_unreadable = @saved.is_unreadable
  @saved.read_again()
  if @saved.is_unreadable and not was_unreadable { look_for_damage() }
}

pub fn save() {
  work = bench.work_so_far()
  @saved.change(it => it.put_if_worth_the_cost(work))
}

// A box that has just been ordered is untouched, but the workshop has warned of what it would cost.
pub fn save_order() {
  work = bench.work_so_far()
  @saved.change(it => it.put_at_any_cost(work))
}

// Another tab has saved, and it may have the same box on its bench.
fn catch_up() {
  look_for_damage()
  work = @shelved.works.first_where(it => it.design == bench.design) else return
  if work != bench.work_so_far() { bench.lay_out(work) }
}

// Only this decides that there's damage. It's called for each text that comes from outside:
// - by `catch_up`, for one that can be read at least in part;
// - by `watch_for_damage`, for the one that the page loads with, and for one that can't be read at
//   all, since a slot doesn't call `catch_up` for that;
// - by `read_the_shelf`, if that's the first to find one that can't be read. The save that follows
//   would replace it before the task could look.
fn look_for_damage() {
  text = Storage.get(:unsent, "shelf") else Storage.get(:local, "shelf") else return
  if shelf.is_damaged(text) { notices.raise(:lost_work) }
}

task watch_for_damage {
  restart on @saved.is_unreadable, @earlier.is_unreadable

  look_for_damage()
}
