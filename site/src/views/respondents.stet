// The people in the cut, one by one, each with their weight and their form.
import browser
import fields
import icons { Icon }
import extra/data_table { DataTable, column }
import widgets/dialog
import ../format
import ../rules/person { Person }
import ../rules/questionnaire { Question }
import ../spreadsheet { respondents_csv }
import ../survey

data Line {
  id: Int,
  name: Text,
  weight: Int,
  age: Text,
  region: Text,
  pass: Text,
  booking: Text,
  app: Text,
  films: Text,
}

Line is fields.Fields

fn line(person: Person) -> Line {
  Line {
    id: person.id,
    name: "No. {person.id}",
    weight: person.weight,
    age: format.reply(person, :age),
    region: format.reply(person, :region),
    pass: format.reply(person, :pass),
    booking: format.reply(person, :booking),
    app: format.reply(person, :app),
    films: format.reply(person, :films),
  }
}

const listed_questions: List<Question> = [:age, :region, :pass, :booking, :app, :films]

pub view Respondents() {
  var opened_id: Int? = none

  live columns = [
    column("id", "Respondent", also_shows: ["name"]),
    column("weight", "Weight", searchable: false),
  ] + listed_questions.map(question => column(question.name, question.topic))
  live lines = survey.members.map(line)
  live table = data_table.table(@lines, it => "{it.id}", @columns)

  <section class="panel stack">
    <div>
      <h2>"The people behind the figures"</h2>
      <p class="note">
        "A person has the same weight in every cut. Open one to read their whole form."
      </p>
    </div>
    <DataTable table={@table} label="Respondents" empty="Nobody gave all of these answers.">
      view cell(row, field) {
        text = @table.cell_text(row, field)
        match field {
          "id" => <button class="link" on.click={@opened_id = row.id}>{row.name}</button>
          "weight" => <strong class="weight">{format.weight(row.weight)}</strong>
          else => <span class.muted={text == format.skipped or text == format.not_asked}>
            {text}
          </span>
        }
      }
      view buttons() {
        <button disabled={survey.members.is_empty()} on.click={download()}>
          <Icon name={icons.download}/>"Download {format.people(survey.members.size)}"
        </button>
      }
    </DataTable>
  </section>
  if survey.sample_in_use.first_where(person => person.id == @opened_id) is some(person) {
    <FilledForm person={person} on.close={@opened_id = none}/>
  }
}

fn download() {
  Files.download(File([respondents_csv(survey.members)], "respondents.csv"))
}

view FilledForm(person: Person, on.close) {
  <dialog.Sheet side={:right} aria-label="Respondent {person.id}" on.close={on.close()}>
    <div class="row">
      <div>
        <p class="eyebrow">"Weight {format.weight(person.weight)}"</p>
        <h2>"Respondent {person.id}"</h2>
      </div>
      <button class="end" on.click={on.close()}>"Close"</button>
    </div>
    <dl>
      for question in Question.all {
        <div>
          <dt class="note">{question.wording}</dt>
          <dd class.blank={person.outcome(question) != :answered}>
            {format.reply(person, question)}
          </dd>
        </div>
      }
    </dl>
  </dialog.Sheet>
}
