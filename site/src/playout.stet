// Shows a turn that has just been made: its push rolls, and then its waves go one at a time. The
// turn already counts, so nothing is lost if this is interrupted.
import ./game { Turn }
import ./planet { Planet, Wave }
import ./sound

const rolling_time = 400ms
const wave_time = 1s

var turn: Turn? = none
var waves_shown = 0

pub live is_running = @turn is not none

// The turn whose push is being shown, before any of its waves.
pub fn rolling_turn() -> Turn? {
  if @waves_shown == 0 { @turn } else { none }
}

pub fn shown_wave() -> Wave? { (try @turn).waves.get(@waves_shown - 1) }

pub fn shown_planet() -> Planet? { shown_wave()?.after else @turn?.pushed }

pub action start(made: Turn) {
  restart if running

  @turn = made
  @waves_shown = 0
  if made.pushed.pile(made.push.to).top() is some(moved) { sound.thud(moved.weight) }
  is_plain = made.waves.is_empty() and made.shove is none
  await sleep(if is_plain { rolling_time } else { wave_time })
  for wave in made.waves {
    @waves_shown += 1
    sound.whistle(wave.band)
    await sleep(wave_time)
  }

  @turn = none
  if made.after.mover() is none { sound.fanfare() }
}

pub fn stop() {
  start.stop()
  @turn = none
}
