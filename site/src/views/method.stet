// How the figures are made, with an example of each point to try.
import icons { Icon }
import ../rules/cut { Cut }
import ../rules/estimate { least_effective_count }
import ../rules/targets { customer_records }
import ../settings { Settings }
import ../survey

// The examples only show what they promise under the customer records.
live has_own_targets = survey.targets != customer_records

pub view Method() {
  if @has_own_targets {
    <p class="note">
      "The examples use the customer records, so they open in a new tab and leave your targets here."
    </p>
  }
  <div class="topics">
    <Topic
      title="Weights"
      invitation="See the raw replies"
      example={Settings { is_weighted: false }}
    >
      "Raking scales everyone's weight until the ages match the known shares, then the regions, and "
      "repeats until both do. It's done on the whole sample, so a cut never changes a weight. It "
      "can't correct for any other way in which those who replied differ from those who didn't."
    </Topic>
    <Topic
      title="Cuts"
      invitation="See horror fans under 45"
      example={Settings { cut: Cut { answers: [:under_30, :from_30, :horror] } }}
    >
      "Two answers to one question mean either, and answers to different questions mean both. A "
      "question isn't cut by its own answers. “Everyone else” is the people outside the group who "
      "answered every question in the cut. Anyone who skipped one, or was never asked it, is on "
      "neither side, since we don't know what they would have said."
    </Topic>
    <Topic
      title="Bases"
      invitation="See how few over-60s rated the app"
      example={Settings { cut: Cut { answers: [:from_60] } }}
    >
      "A share is out of the people who answered the question. Those who skipped it, and those who "
      "were never asked, are counted beneath it and left out. Where several answers are allowed, the "
      "base is still people and not ticks, so the shares can add up to more than 100%."
    </Topic>
    <Topic
      title="Margins"
      invitation="See what the weights cost"
      example={Settings { section: :weighting }}
    >
      "Uneven weights make a sample act like a smaller one, called the effective sample (Kish's "
      "formula). Each whisker is a Wilson interval on that size, or on a smaller one if the answer "
      "rests on heavily weighted people. The ± is its longer arm, in percentage points. The shares "
      "that raking sets are “fixed”, and have no margin."
    </Topic>
    <Topic
      title="Marks"
      invitation="See a fluke among comedy fans"
      example={Settings { cut: Cut { answers: [:comedy] } }}
    >
      "▲ and ▼ mean that the gap between a group and everyone else is more than their two margins "
      "can explain (Newcombe's test). Each answer is tested alone, so at 95% confidence about one in "
      "twenty that don't really differ is marked anyway. For fewer flukes, choose 99%."
    </Topic>
    <Topic
      title="Small groups"
      invitation="See why 41 islanders are too few"
      example={Settings { cut: Cut { answers: [:islands] } }}
    >
      "Nothing is marked on a question unless the group and everyone else each have an effective "
      "sample of at least {least_effective_count} for it. The shares are still shown, with their wide "
      "margins and the exact number of people."
    </Topic>
    <Topic
      title="Combined rows"
      invitation="See two ratings that differ only together"
      example={Settings { cut: Cut { answers: [:would_buy, :excellent, :good] } }}
    >
      "Click two or more answers to a question, and it gets a row that adds them up before rounding, "
      "on Results and in Tables. The row has the same base as those above it, and its own margin and "
      "marks. Where several answers are allowed, it counts each person once, so it can be less than "
      "the sum of its answers."
    </Topic>
    <Topic
      title="Tables"
      invitation="See who is in Total and no other column"
      example={Settings { section: :tables, columns_by: :app }}
    >
      "A table's cut is the clicked answers, less those to its own question and to the column "
      "question. Each column has the figures that Results gives for that cut plus the column's "
      "answer. Total is everyone in the cut, even those who didn't answer the column question. "
      "“Download tables” saves a line for every cell."
    </Topic>
    <Topic
      title="Letters in tables"
      invitation="See which ages differ"
      example={Settings { section: :tables }}
    >
      "When the column question takes one answer, a cell lists the letters of the columns that it's "
      "clearly higher than, by the test that Results uses. Each test stands alone, with no "
      "correction for many comparisons, and Total is never tested. A column says “Not tested” if it, "
      "or all that it could be compared with, has an effective sample under {least_effective_count}."
    </Topic>
    <Topic
      title="Arrows in tables"
      invitation="See every question by films"
      example={Settings { section: :tables, columns_by: :films }}
    >
      "When the column question takes several answers, its columns share people, so they can't be "
      "tested against each other. A cell gets ▲ or ▼ against those in the table's cut who answered "
      "that question without giving the column's answer. On Results, “everyone else” reaches "
      "outside that cut, so the marks there can differ."
    </Topic>
  </div>
}

view Topic(title: Str, invitation: Str, example: Settings, children: view()) {
  <section class="panel topic">
    <h2>{title}</h2>
    <p>children()</p>
    <a href={example.address()} target={if @has_own_targets { "_blank" }} rel="noopener">
      {invitation}<Icon name={icons.arrow_right}/>
    </a>
  </section>
}
