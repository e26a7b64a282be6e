// Where a question takes several answers, its combined row isn't the sum that a reader expects.
import ../rules/choice { Choice }

pub view OverlapNote(choices: [Choice]) {
  if choices.any(choice => choice.can_overlap()) {
    <p class="note overlap">
      "The combined row counts each person once, even if they gave several of its answers."
    </p>
  }
}
