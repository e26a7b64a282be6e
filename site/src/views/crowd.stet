// Every respondent as a dot. A cut dims some of them, and only weighting changes their size.
import ../rules/cut { Cut }
import ../rules/person { Person }
import ../rules/questionnaire { Question }
import ../sunflower

pub view Crowd(people: [Person], cut: Cut) {
  live dots = sunflower.arrange(people)

  <figure class="crowd">
    <svg
      viewBox="-103 -103 206 206"
      role="img"
      aria-label="A dot for each respondent, in rings by age"
    >
      for dot in @dots key dot.person.id {
        age = dot.person.answers_to(:age).first() else continue
        <circle
          class="age-{age.name}"
          class.dimmed={not cut.includes(dot.person)}
          cx={dot.x.round_to(2)}
          cy={dot.y.round_to(2)}
          r={dot.radius.round_to(2)}
        />
      }
    </svg>
    <figcaption class="note">
      <p class="ages">
        for age in Question.age.answers() { <span><i class="age-{age.name}"></i>{age.label}</span> }
      </p>
      <p>"One dot for each person, sized by their weight"</p>
    </figcaption>
  </figure>
}
