// The moment that the cave is shown at, and the playback that runs a solved one through its
// winters.
import ../rules/ice { Tick, Winter, last_tick, ticks_per_winter }
import ./drags
import ./game

var chosen: Tick = 0

// Only a solved cave shows the time between surveys.
pub live tick: Tick = if game.is_solved { @chosen } else { @chosen - @chosen % ticks_per_winter }

// The latest survey that has been made by the time that's showing.
pub live winter = Winter.all[@tick / ticks_per_winter]

pub live is_playing = play.running

pub fn show(moment: Tick) {
  drags.cancel()
  pause()
  @chosen = moment
}

// It lingers at the start and at each survey.
action play(from: Tick) {
  restart if running

  @chosen = from
  while @chosen < last_tick {
    await sleep(if @chosen % ticks_per_winter == 0 { 800ms } else { 250ms })

    // Another tab may have opened the cave again.
    if not game.is_solved { return }
    @chosen += 1
  }
}

pub fn pause() { play.stop() }

pub fn play_or_pause() {
  if play.running {
    pause()
  } else {
    play(if @chosen == last_tick { 0 } else { @chosen })
  }
}

pub fn play_after_win() {
  if not Window.matches_media("(prefers-reduced-motion: reduce)") { play(0) }
}
