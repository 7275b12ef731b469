// Tells the player when the page couldn't give them what they came for.

pub table Notice | words: Str {
  lost_work      | "Some saved work couldn't be read."
  bad_link       | "That link doesn't name a box."
}

var raised = Set<Notice>()

pub fn raise(notice: Notice) { _ = @raised.add(notice) }

pub fn clear() { @raised.clear() }

pub view Notices() {
  for notice in Notice.all if @raised.has(notice) {
    <p class="notice alert warning" role="alert">{notice.words}</p>
  }
}
