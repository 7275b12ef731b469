// What's chalked on the bars and the drawer, how each mark is drawn, and the key to them.
import ./bars { Bar, Move }
import ./bench
import ./knowledge { Forecast, Knowledge }
import ./preferences

live known = Knowledge.of(bench.attempt.start, bench.attempt.history)
live heeded = if preferences.chosen.inks_what_is_felt { @known } else { Knowledge {} }

pub live is_shown = preferences.chosen.has_chalk and not bench.attempt.is_open

pub fn on_bar_end(move: Move) -> Forecast? {
  if not @is_shown { return none }
  @heeded.forecast(bench.sketch, bench.attempt.pose, move)
}

// With ink off the letters stay, and only their marks forget what has been felt.
pub live on_drawer: List<(Bar, Forecast)> = if @is_shown {
  @known.latch_bars().map(bar => (bar, @heeded.latch_forecast(bench.attempt.pose, bar)))
} else {
  []
}

// They differ in outline, since they're only a few pixels wide on a phone.
table outline(forecast: Forecast) -> Str {
  :stopped  => "M-9-9L9 9M9-9L-9 9"
  :sure     => "M-10 1L-3 9L10-9"
  :doubtful => "M0-10L10 9H-10Z"
  :hopeful  => "M-10 0a10 10 0 0 0 20 0a10 10 0 0 0-20 0"
  :untried  => "M-6-6C-6-12 6-12 6-5.5C6-1.5 0-1.5 0 3M0 10.5V10.6"
}

// Chalk wouldn't show on pale wood, so each mark is on a patch of slate.
pub view Chalk(forecast: Forecast) {
  <g class="chalk" data-forecast={forecast.name}>
    <rect x="-15" y="-15" width="30" height="30" rx="5"/>
    <path d={outline(forecast)}/>
  </g>
}

pub view ChalkSwatch(forecast: Forecast) {
  <svg viewBox="-15 -15 30 30" aria-hidden="true"><Chalk forecast={forecast}/></svg>
}

// A bar's end is described to a screen reader by its forecast's line in the key.
pub fn id_in_key(forecast: Forecast) -> HtmlName { "chalk-{forecast.name}" }

pub view ChalkKey() {
  if @is_shown {
    <ul class="chalk-key" aria-label="Key to the chalk">
      for forecast in Forecast.all {
        <li>
          <ChalkSwatch forecast={forecast}/>
          <span id={id_in_key(forecast)}>{forecast.name}</span>
        </li>
      }
    </ul>
  }
}
