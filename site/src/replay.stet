// Once the drawer is open, the wood turns clear and an attempt plays back.
import ./attempt { Attempt }
import ./bench
import ./scene { Scene }

pub table Reel | title: Str {
  yours        | "Your attempt"
  makers       | "The maker's way"
}

pub var reel = Reel.yours
var has_cleared = false

// How many of the reel's entries have been shown. It's none until the replay has been touched.
var shown: Int? = none

live played = match @reel {
  :yours => bench.attempt
  :makers => Attempt.by_the_maker(bench.puzzle)
}

pub live length = @played.history.size
pub live position = min(@shown else @length, @length)
pub live is_playing = run.running
pub live is_clear = bench.attempt.is_open and @has_cleared

// What the page draws, which is the box as it stands until the replay takes over.
pub live scene = if @is_clear { Scene.after(@played, @position, jolt.running) } else { bench.scene }

task unveil {
  restart on bench.design, bench.attempt.is_open

  @reel = :yours
  run.stop()
  @has_cleared = false
  @shown = none
  if not bench.attempt.is_open { return }

  await sleep(2s)
  @has_cleared = true
  await sleep(2s)
  if @shown is none { play() }
}

action run() {
  restart if running

  // A long attempt plays faster, so that most are over in about half a minute.
  pace = Duration.from_ms((30_000 / max(@length, 1)).clamp(180, 700))
  while @position < @length {
    // Bars glide from where they were last drawn, and a hidden tab draws nothing.
    _ = await Window.next_frame()
    await sleep(pace)
    @shown = @position + 1
    jolt()
  }
}

action jolt() {
  restart if running

  await sleep(400ms)
}

pub fn seek(to: Int) {
  jolt.stop()
  run.stop()
  @has_cleared = true
  @shown = to.clamp(0, @length)
}

pub fn play() {
  seek(if @position == @length { 0 } else { @position })
  run()
}

pub fn pause() { run.stop() }

pub fn choose(chosen: Reel) {
  @reel = chosen
  seek(0)
  run()
}
