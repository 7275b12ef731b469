// Tells a finger that pulls the drawer from one that scrolls the page.

// A tap can slip this far upward, in pixels.
const slip = 12.0

// A finger that goes this far down is a tug. One that goes this far across isn't a tap.
const reach = 22.0

pub type Answer = wait | pull | scroll(distance: F64)

pub type Tug {
  pub readonly pointer: Int,
  taken_at: (F64, F64),
  last_y: F64,
  // Once a finger is scrolling, it never pulls, wherever it goes next.
  pub readonly is_scrolling: Bool,
}

pub fn Tug.new(pointer: Int, x: F64, y: F64, is_scrolling: Bool) -> Tug {
  Tug { pointer, taken_at: (x, y), last_y: y, is_scrolling }
}

pub fn Tug.follow(edit self, x: F64, y: F64, has_lifted: Bool) -> Answer {
  if @is_scrolling { return :scroll(replace(edit @last_y, y) - y) }
  (across, down) = ((x - @taken_at.0).abs(), y - @taken_at.1)
  @last_y = y
  @is_scrolling = down < -slip
  is_tap = has_lifted and across < reach and not @is_scrolling
  if is_tap or down >= reach { :pull } else { :wait }
}
