// What can be pressed in one column. It's HTML, laid over the picture.
import icons { Icon }
import ../rules/draft { Draft }
import ../rules/grip { tip_depth }
import ../rules/ice { Side, Winter, all_rates }
import ../rules/sketch { PillarVerdict, judge_pillar }
import ../rules/surveys { asks_for_rates }
import ../state/drags
import ../state/game
import ../state/hints
import ../state/moves
import ../state/time
import ./touch_pad { TouchPad }
import ./words { cells, letter, spike_name }

pub view ColumnControls(at: Int, draft: Draft) {
  live can_move = draft.can_move(time.winter) and not game.is_solved

  fn depth(event: PointerEvent) -> F64 { event.y / event.height * F64(draft.shaft.height) }

  <div
    class="column"
    class.cited={hints.cited_column == at}
    class.under-pen={game.pen is not none}
    role="group"
    aria-label="Column {letter(at)}"
    style.--at={at}
    style.--top={draft.shaft.top}
    style.--height={draft.shaft.height}
  >
    <div class="above">
      <div class="heading">
        <b class="letter">{letter(at)}</b>
        if draft.shaft.known_pillar is some(winter) {
          <PillarTag winter={winter} verdict={judge_pillar(draft)}/>
        }
      </div>
      <Rates at={at} draft={draft} side={:hanging}/>
    </div>
    <div
      class="shaft"
      class.movable={@can_move}
      on.pointerdown={if event.button == 0 { drags.start_tip(event.id, at, depth(event)) }}
      on.pointermove={drags.move_tip(event.id, depth(event))}
      on.pointerup={drags.finish(event.id)}
      on.pointercancel={drags.cancel()}
      on.contextmenu.prevent={}
    >
      <TouchPad/>
      if @can_move {
        for side in Side.all { <Tip at={at} draft={draft} side={side}/> }
      }
    </div>
    <div class="below"><Rates at={at} draft={draft} side={:rising}/></div>
  </div>
}

view PillarTag(winter: Winter, verdict: PillarVerdict) {
  live fact = match winter {
    :first => "Already a pillar in winter 1, so there's nothing to find here."
    :second => "First a pillar in winter 2. Find its starts, but not its rates."
    :third => "Still open in winter 2, and a pillar in winter 3."
  }

  live meaning = if verdict == :broken { "{@fact} Yours doesn't join then." } else { @fact }

  <span
    class="pillar-tag winter-{winter.name}"
    data-verdict={verdict.name}
    role="img"
    tabindex="0"
    aria-label={@meaning}
    data-tip={@meaning}
  >
    <Icon name={icons.hourglass}/>
    <span><span class="word">"Winter "</span>"{winter.number}"</span>
  </span>
}

view Rates(at: Int, draft: Draft, side: Side) {
  if not asks_for_rates(draft.shaft) { return }

  guess = draft.guess(side)

  <div
    class="rates"
    class.settled={guess.is_settled()}
    class.hinted={is_hinted(at, side) and hints.correction?.finding is some(:rates(_))}
  >
    for rate in all_rates {
      <button
        class="plain"
        aria-label="{spike_name(at, side)} rate {rate}"
        aria-pressed={guess.rates.has(rate)}
        disabled={game.is_solved}
        on.click={moves.toggle_rate(at, side, rate)}
      >
        "+{rate}"
      </button>
    }
  </div>
}

view Tip(at: Int, draft: Draft, side: Side) {
  live length = draft.shortest(side, time.tick)
  live is_sure = time.winter == :first
    or (draft.guess(side).is_settled() and @length == draft.longest(side, time.tick))

  <div
    class="tip winter-{time.winter.name}"
    class.hinted={is_hinted(at, side)}
    role="slider"
    tabindex={if game.pen is none { 0 } else { -1 }}
    aria-disabled={game.pen is not none}
    aria-label="{spike_name(at, side)} tip"
    aria-orientation="vertical"
    aria-valuemin="1"
    aria-valuemax={draft.shaft.height - 1}
    aria-valuenow={@length}
    aria-valuetext="{if @is_sure { "" } else { "at least " }}{cells(@length)}"
    style.--depth={tip_depth(draft, side, time.winter)}
    on.keydown.up.prevent={moves.nudge_tip(at, side, -1)}
    on.keydown.down.prevent={moves.nudge_tip(at, side, 1)}
  >
    <span class.unsure={not @is_sure}>
      if @is_sure { "{@length}" } else { "?" }
    </span>
  </div>
}

fn is_hinted(at: Int, side: Side) -> Bool {
  hints.correction is some(made) and made.column == at and made.side == side
}
