// The keys that work anywhere on the page.
import widgets/shortcuts { Command }
import ./bar_end
import ./bars { Bar }
import ./bench
import ./preferences

pub type Action = choose(Bar) | pull | step_back | hint | flip_tracing

pub const general: List<Command<Action>> = [
  Command { id: :pull, label: "Pull the drawer", keys: "p" },
  Command { id: :step_back, label: "Step back", keys: "z" },
  Command { id: :hint, label: "Ask for a hint", keys: "h" },
  Command { id: :flip_tracing, label: "Lay the tracing on the lid, or lift it", keys: "t" },
]

const for_bars: List<Command<Action>> = List.filled_by(bars.bar_count, bar => {
  Command {
    id: :choose(bar),
    label: "Choose bar {bars.name(bar)}",
    keys: bars.name(bar).lower_ascii(),
  }
})

var listener = shortcuts.Listener()

pub fn press(event: KeyEvent) {
  // The bars are marked with capitals, so a player may well hold Shift.
  chosen = @listener.press(KeyEvent { ..event, shift: false }, general + for_bars) else return
  match chosen {
    :choose(bar) => bar_end.focus(bar)
    :pull => _ = bench.act(:pull)
    :step_back => bench.step_back()
    :hint => bench.ask_for_hint()
    :flip_tracing => preferences.set_tracing_on_lid(not preferences.chosen.has_tracing_on_lid)
  }
}
