// Says what just happened and what to make of it, and offers help.
import icons { Icon }
import ./bench
import ./replay
import ./scene { Scene }
import ./walk
import ./words

pub view Report(scene: Scene) {
  live lines: (Text, Text) = if bench.hint is some(way) {
    words.hint(way)
  } else if replay.is_clear {
    (
      scene.latest.map(words.describe) else "Here is the box as you found it.",
      "{replay.reel.title}, seen through the wood: {replay.position} of {replay.length}.",
    )
  } else if scene.latest is some(outcome) {
    (
      walk.arrived_at.map(words.arrival) else words.describe(outcome),
      words.advise(outcome, bench.puzzle),
    )
  } else {
    (
      "Twelve bars cross under the lid, and lock the drawer.",
      "Start by pulling its brass handle, and watch which bar trembles.",
    )
  }

  <div class="telling" class.blocked={scene.blocker() is not none} role="status">
    <p class="report">{@lines.0}</p>
    <p class="advice">{@lines.1}</p>
  </div>
}

pub view Tools() {
  <div class="row">
    <button disabled={bench.attempt.step_back() is none} on.click={bench.step_back()}>
      <Icon name={icons.undo_2}/>"Step back"
    </button>
    <button on.click={bench.ask_for_hint()}><Icon name={icons.lightbulb}/>"Hint"</button>
    <span class="tally end">
      "{bench.attempt.steps().with_noun("step", "steps")} · "
      {bench.attempt.knocks().with_noun("knock", "knocks")}
    </span>
  </div>
}
