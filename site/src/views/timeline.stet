// The time slider. It stops only at the surveys until the cave is solved, and then shows the
// moments between them.
import icons { Icon }
import ../rules/ice { Winter, last_tick, ticks_per_winter }
import ../rules/made_up { has_made_up_growth }
import ../state/game
import ../state/time

pub view Timeline() {
  live number = time.winter.number
  live moment = if time.tick == time.winter.tick {
    "Winter {@number}"
  } else {
    "Between winters {@number} and {@number + 1}"
  }

  <div class="timeline" class.beside-pens={not game.is_solved}>
    if game.puzzle.surveys.shafts.any(shaft => has_made_up_growth(shaft, time.tick)) {
      <p class="guess">
        "Striped growth is a guess. Nobody knows how fast a winter 2 pillar closed."
      </p>
    }
    if game.is_solved {
      <button
        class="icon"
        aria-label={if time.is_playing { "Pause" } else { "Play" }}
        on.click={time.play_or_pause()}
      >
        <Icon name={if time.is_playing { icons.pause } else { icons.play }}/>
      </button>
    }
    <div class="track">
      <input
        type="range"
        aria-label="Time"
        aria-valuetext={@moment}
        min="0"
        max={last_tick}
        step={if game.is_solved { 1 } else { ticks_per_winter }}
        value={time.tick}
        on.input={time.show(value)}
      />
      <div class="stops" aria-hidden="true">
        for winter in Winter.all {
          <span
            class="winter-{winter.name}"
            role="presentation"
            class.now={time.tick == winter.tick}
            on.click={time.show(winter.tick)}
          >
            "Winter {winter.number}"
          </span>
        }
      </div>
    </div>
  </div>
}
