import widgets/dialog { Dialog }
import widgets/shortcuts
import ./bars { Stop }
import ./chalk { ChalkSwatch }
import ./commands
import ./knowledge { Forecast }
import ./layout { step }
import ./words

// One crossing with its lid off. Its notch is an L, down the left side and along the bottom.
view Cutaway(column: Stop, row: Stop, children: view()) {
  <figure>
    <svg viewBox="-76 -76 152 152" aria-hidden="true">
      <g transform="translate({(column - 1) * step} 0)">
        <rect x="-60" y="-30" width="120" height="60" rx="4" fill="url(#maple)"/>
      </g>
      <g transform="translate(0 {(row - 1) * step})">
        <rect
          x="-60"
          y="-30"
          width="120"
          height="60"
          rx="4"
          fill="url(#cherry)"
          transform="rotate(90)"
        />
        <path d="M-24-24h16v32h32v16h-48Z" fill="#fff6df"/>
      </g>
      <circle cx={(column - 1) * step} r="5" fill="#e0a92e" stroke="#5d3c0c"/>
    </svg>
    <figcaption>children()</figcaption>
  </figure>
}

pub view Help(on.close) {
  <Dialog aria-label="How the box works" on.close={on.close()}>
    <h2 tabindex="-1" autofocus>"How the box works"</h2>
    <p>
      "At some crossings, a brass tooth on the lettered bar rides in a notch cut in the numbered bar."
    </p>
    <div class="cutaways">
      <Cutaway column={0} row={2}>"The pale bar can't go right, so the red one trembles."</Cutaway>
      <Cutaway column={0} row={0}>"Push the red bar up, and the notch lines up."</Cutaway>
      <Cutaway column={2} row={0}>"Now the pale bar slides, and locks the red one."</Cutaway>
    </div>
    <p>
      <b>"Tap"</b>
      " a bar's end to push it one step, or "
      <b>"drag"</b>
      " it as far as it gives. Every move can be reversed, so you can never jam the box."
    </p>
    <p>"Some bars may never move. If one of those stops a push, you'll be told."</p>
    <p>
      "The "
      <b>"tracing sheet"</b>
      " slides with the bars. Choose a crossing on it, and pencil your guesses in the close-up."
    </p>
    <p>
      <b>"Chalk"</b>
      " on a bar's end forecasts its push, which aims at one square of each crossing on that bar. "
      "The first of these that fits is chalked. With ink off, only your pencil counts."
    </p>
    <ul>
      for forecast in Forecast.all {
        <li>
          <ChalkSwatch forecast={forecast}/>
          <span><b>"{forecast.name}: "</b>{words.grounds(forecast)}</span>
        </li>
      }
    </ul>
    <p>
      "The "
      <b>"drawer"</b>
      " is chalked with the letter of each bar that has trembled at a pull. Stopped means that the bar "
      "is holding the drawer, and sure that it has let go. Untried says neither: your pulls haven't "
      "shown which end it lets go at, or ink is off."
    </p>
    <p>
      <b>"Pin"</b>
      " up to five positions. Choose a pin, or Start, and the bars walk there by the fewest sure "
      "pushes. Each counts as a step, and a push, a pull, Step back or a hint ends the walk. "
      "So does leaving this tab or window."
    </p>
    <p>"With a keyboard, type a bar's letter or number, and then use the arrow keys."</p>
    <shortcuts.Sheet commands={commands.general}/>
    <footer><button class="primary" on.click={on.close()}>"Back to the box"</button></footer>
  </Dialog>
}
