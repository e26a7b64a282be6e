import ./views/cut_bar { CutBar }
import ./views/results { Results }

view Page() {
  <header class="masthead">
    <div class="frame">
      <p class="eyebrow">"Lantern Cinemas · an invented customer survey"</p>
      <h1>"What do our customers really think?"</h1>
      <p class="lede">
        "Too many older customers replied, so the results are weighted by age and region. "
        <strong>"Click any answer"</strong>
        " to see what those people said to every other question."
      </p>
    </div>
  </header>
  <div class="pinned"><div class="frame"><CutBar/></div></div>
  <main><div class="frame"><Results/></div></main>
}
