// Turns a drag along a bar into whole steps.
import ./bars { Bar, Move, Way }

// How far the pointer travels for each step, in pixels. It's the same on every screen, since a
// finger is no finer on a small one.
const stride = 22.0

// A step is taken this far into a stride. It's over half, so that a shaky hand can't undo the step.
const tipping_point = 14.0

// A tap can slip this far against its own push, as a finger rolls.
const slip = 8.0

pub type Grip {
  // What a tap on this end of the bar would do.
  push: Move,
  pub readonly pointer: Int,
  taken_at: (F64, F64),
  // Where the pointer would be if it had moved just as far as the bar has.
  anchor: F64,
  // The way that the bar has refused to go, which isn't tried again until the pointer eases off.
  stuck: Way? = none,
  // Letting go of a drag isn't a tap, even if it was too short to make a step.
  pub readonly is_drag: Bool = false,
}

fn along(bar: Bar, x: F64, y: F64) -> F64 {
  if bars.is_lettered(bar) { x } else { y }
}

pub fn Grip.new(push: Move, pointer: Int, x: F64, y: F64) -> Grip {
  Grip { push, pointer, taken_at: (x, y), anchor: along(push.bar, x, y) }
}

fn Grip.has_strayed(self, x: F64, y: F64) -> Bool {
  (dx, dy) = (x - @taken_at.0, y - @taken_at.1)
  inward = along(@push.bar, dx, dy) * F64(@push.way.sign)
  sideways = along(@push.bar, dy, dx)
  inward <= -slip or sideways.abs() >= stride
}

// The next move that would bring the bar toward the pointer. Tell `answer` how it went.
pub fn Grip.follow(edit self, x: F64, y: F64) -> Move? {
  if @has_strayed(x, y) { @is_drag = true }
  pull = along(@push.bar, x, y) - @anchor
  if pull.abs() < stride / 4.0 { @stuck = none }
  way = if pull < 0.0 { Way.back } else { Way.forth }
  if pull.abs() < tipping_point or @stuck == way { return none }
  Move { bar: @push.bar, way }
}

pub fn Grip.answer(edit self, move: Move, has_slid: Bool) {
  @is_drag = true
  @stuck = if has_slid { none } else { move.way }
  if has_slid { @anchor += F64(move.way.sign) * stride }
}
