import widgets/tabs
import ./settings { Section }
import ./survey
import ./views/cut_bar { CutBar }
import ./views/method { Method }
import ./views/respondents { Respondents }
import ./views/results { Results }
import ./views/tables { Tables }
import ./views/weighting { Weighting }

view Page() {
  <header class="masthead">
    <div class="frame">
      <p class="eyebrow">"Lantern Cinemas · an invented customer survey"</p>
      <h1>"What do our customers really think?"</h1>
      <p class="lede">
        "Too many older customers replied, "
        if survey.is_weighted {
          "so the results are weighted by age and region. "
        } else {
          "and the weights that correct it are turned off. "
        }
        <strong>"Click any answer on Results"</strong>
        " to see what those people said to every other question."
      </p>
      <tabs.Tabs
        id="sections"
        aria-label="Sections"
        items={Section.all}
        selected={survey.section}
        on.select={survey.show(value)}
      >
        view label(section) { {section.label} }
      </tabs.Tabs>
    </div>
  </header>
  if survey.section is :results | :tables | :respondents {
    <div class="pinned"><div class="frame"><CutBar/></div></div>
  }
  <main>
    <tabs.Panel id="sections" class="frame">
      match survey.section {
        :results => <Results/>
        :tables => <Tables/>
        :weighting => <Weighting/>
        :respondents => <Respondents/>
        :method => <Method/>
      }
    </tabs.Panel>
  </main>
}
