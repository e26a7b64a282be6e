// A question's number and wording, and who was asked it, at the top of its card or its table.
import ../rules/questionnaire { Question, gate }

pub view QuestionTitle(question: Question) {
  <p class="eyebrow">"Q{Int(question) + 1} · {question.topic}"</p>
  <h2>{question.wording}</h2>
  <p class="note instructions">{instructions(question)}</p>
}

fn instructions(question: Question) -> Text {
  audience = match gate(question) {
    some(answer) => "Asked only after “{answer.label}” in Q{Int(answer.question) + 1}."
    none => "Asked of everyone."
  }

  if question.kind == :one_answer { audience } else { "{audience} Several answers allowed." }
}
