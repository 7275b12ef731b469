// The chalk marks that forecast a push, and their key.
import ./bench
import ./knowledge { Forecast }

// They differ in outline, since they're only a few pixels wide on a phone.
table outline(forecast: Forecast) -> Str {
  :stopped  => "M-9-9L9 9M9-9L-9 9"
  :sure     => "M-10 1L-3 9L10-9"
  :doubtful => "M0-10L10 9H-10Z"
  :hopeful  => "M-10 0a10 10 0 0 0 20 0a10 10 0 0 0-20 0"
  :untried  => "M-6-6C-6-12 6-12 6-5.5C6-1.5 0-1.5 0 3M0 10.5V10.6"
}

// Chalk wouldn't show on pale wood, so each mark is on a patch of slate.
pub view Chalk(forecast: Forecast) {
  <g class="chalk" data-forecast={forecast.name}>
    <rect x="-15" y="-15" width="30" height="30" rx="5"/>
    <path d={outline(forecast)}/>
  </g>
}

pub view ChalkSwatch(forecast: Forecast) {
  <svg viewBox="-15 -15 30 30" aria-hidden="true"><Chalk forecast={forecast}/></svg>
}

// A bar's end is described to a screen reader by its forecast's line in the key.
pub fn id_in_key(forecast: Forecast) -> HtmlName { "chalk-{forecast.name}" }

pub view ChalkKey() {
  if bench.has_chalk {
    <ul class="chalk-key" aria-label="Key to the chalk">
      for forecast in Forecast.all {
        <li>
          <ChalkSwatch forecast={forecast}/>
          <span id={id_in_key(forecast)}>{forecast.name}</span>
        </li>
      }
    </ul>
  }
}
