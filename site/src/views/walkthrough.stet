// An open hint: its conclusion, and one step of its argument at a time.
import icons { Icon }
import ../rules/hint { Hint }
import ../state/game
import ../state/hints
import ./reasons { explain_step, note_name }
import ./words { explain_correction }

pub view Walkthrough(hint: Hint) {
  match hint {
    :wrong_note(note) => <p class="conclusion">"Your note of {note_name(note)} is wrong."</p>
    :argued(correction, steps) => {
      step = steps.get(hints.steps_walked) else return
      <div class="argument">
        <p class="conclusion">"{explain_correction(correction)}."</p>
        <div class="walk">
          <button
            aria-label="Previous step"
            disabled={hints.steps_walked == 0}
            on.click={hints.walk(-1)}
          >
            <Icon name={icons.chevron_left}/>"Back"
          </button>
          <span>"Step {hints.steps_walked + 1} of {steps.size}"</span>
          <button
            aria-label="Next step"
            disabled={hints.steps_walked == steps.size - 1}
            on.click={hints.walk(1)}
          >
            "Next"<Icon name={icons.chevron_right}/>
          </button>
        </div>
        <p class="why">{explain_step(step, game.puzzle.surveys.shafts)}</p>
      </div>
    }
  }
}
