// The note from the drawer, and how the attempt went.
import ./bench
import ./keepsake

view Figure(label: Str, value: Str) {
  <div><dt>{label}</dt><dd>{value}</dd></div>
}

pub view Letter() {
  live found = keepsake.inside(bench.design)
  live score = bench.sketch.score(bench.attempt.lock)

  <section class="paper" aria-label="In the drawer">
    <h2>"Inside is {@found.title}, and a note."</h2>
    <p>"“{keepsake.note(@found)}”"</p>
    <dl>
      <Figure label="your steps" value="{bench.attempt.steps()}"/>
      <Figure label="the maker's" value="{bench.puzzle.closing.size}"/>
      <Figure label="knocks" value="{bench.attempt.knocks()}"/>
      <Figure label="hints" value="{bench.hints_taken}"/>
      if @score.out_of > 0 {
        <Figure label="guesses right" value="{@score.right} of {@score.out_of}"/>
      }
    </dl>
  </section>
}
