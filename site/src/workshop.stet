// The dialog in which to order a new box, or go back to an old one.
import widgets/dialog { Dialog }
import ./bench
import ./maker { Grade }
import ./saves
import ./shelf

view GradeButton(grade: Grade, on.choose) {
  <button class="grade" aria-label="New {grade.name} box" on.click={on.choose()}>
    <b>{grade.title}</b>
    <small>"about {grade.steps} steps"</small>
    <small>"{grade.teeth} teeth, {Int(grade.latches).with_noun("latch", "latches")}"</small>
  </button>
}

pub view Workshop(on.close) {
  live next_to_go = saves.shelved.next_to_go().map(at => saves.shelved.works[at].design)

  fn start_over() {
    detail =
      "The bars go back to where they began, your tracing is rubbed out, and your pins are removed."
    if await dialog.confirm(
      "Start this box over?",
      detail: detail,
      accept: "Start over",
      is_destructive: true,
    ) {
      bench.start_over()
      await on.close()
    }
  }

  <Dialog aria-label="The workshop" on.close={on.close()}>
    <h2>"Have a new box made"</h2>
    <div class="grades">
      for grade in Grade.all {
        <GradeButton
          grade={grade}
          on.choose={
            bench.make_new(grade)
            on.close()
          }
        />
      }
    </div>
    if @next_to_go is some(design) {
      <p class="dropped">"The shelf is full, so a new box takes the place of {design.title()}."</p>
    }
    <h3>"Or take one down from the shelf"</h3>
    <p class="muted">
      "It keeps {shelf.capacity} boxes, just as you left them. To make room, it drops "
      "the oldest untouched box, or else the oldest opened one, or else the oldest of all."
    </p>
    <ul>
      for work in saves.shelved.works {
        <li>
          <button
            class="ghost"
            on.click={
              bench.take_down(work.design)
              on.close()
            }
          >
            <span>{work.design.title()}</span>
            <small class.success={work.is_opened}>{work.progress().name}</small>
          </button>
        </li>
      }
    </ul>
    <footer>
      <button class="ghost" on.click={await start_over()}>"Start this box over"</button>
      <button on.click={on.close()}>"Close"</button>
    </footer>
  </Dialog>
}
