// Plays the raking back a step at a time. The results always use the last step's weights.
import icons { Icon }
import ../format
import ../rules/cut { Cut }
import ../rules/person { Person }
import ../rules/raking { Raking, is_met, weighted_share }
import ../rules/targets { Target, Targets, weighting_questions }
import ./crowd { Crowd }

pub view Replay(unweighted: [Person], raking: Raking, targets: Targets) {
  var steps_done = 0
  var is_playing = false

  live last = raking.steps.size
  live people: List<Person> = raking.steps.get(@steps_done - 1)?.people else unweighted

  task play {
    run while @is_playing

    while @steps_done < @last {
      await sleep(if @steps_done == 0 { 500ms } else { min(1500ms, 12s / @last) })
      @steps_done += 1
    }

    @is_playing = false
  }

  fn play_or_pause() {
    if @steps_done == @last { @steps_done = 0 }
    @is_playing = not @is_playing
  }

  <section class="panel replay">
    <header>
      <div>
        <h2>"Watch the raking"</h2>
        <p class="narration" role="status">{narration(raking, @steps_done)}</p>
      </div>
      <div class="controls">
        <input
          type="range"
          aria-label="Step"
          min="0"
          max={@last}
          value={edit @steps_done}
          on.input={@is_playing = false}
        />
        <button class="primary" on.click={play_or_pause()}>
          if @is_playing {
            <Icon name={icons.pause}/>"Pause"
          } else {
            <Icon name={icons.play}/>"Play"
          }
        </button>
      </div>
    </header>
    <div class="stage">
      <Crowd people={@people} cut={Cut {}}/>
      for question in weighting_questions {
        <div class="balances" id="balance-{question.name}">
          <p class="eyebrow">{question.topic}</p>
          for target in targets.of_question(question) {
            <Balance people={@people} target={target}/>
          }
        </div>
      }
    </div>
  </section>
}

fn narration(raking: Raking, steps_done: Int) -> Text {
  step = raking.steps.get(steps_done - 1)
    else return "Before raking, everyone counts once, and the shares miss their targets."
  outcome = if steps_done == raking.steps.size {
    "Now both match, and these are the final weights."
  } else if step.question == :age {
    "The regions are still off."
  } else {
    "That nudges the ages out again."
  }

  "Step {steps_done} of {raking.steps.size} scales each {step.question.name} to its target. {outcome}"
}

view Balance(people: [Person], target: Target) {
  share = weighted_share(people, target.answer)
  matches = is_met(people, target)

  <div class="balance" class.met={matches}>
    <span>
      "{target.answer.label} "
      <span class="note">{format.people(people.count(person => person.chose(target.answer)))}</span>
    </span>
    <span class="reading">
      <strong>{format.decimal_percent(share, places: 2)}</strong>
      <span class="note">
        if matches { " ✓ matches" } else { " target {target.percent}%" }
      </span>
    </span>
    <span class="track">
      <span class="bar" style.width="{(share.to_float() * 100.0).round_to(2)}%"></span>
      <span class="goal" style.left="{target.percent}%"></span>
    </span>
  </div>
}
