// The spin bands as a ruler, with a needle at the total, and another for the push being considered.
import ./picking
import ./play
import ./spin { Band, band_width }
import ./words

pub view Gauge() {
  live total = play.planet.total()
  live band = play.planet.band()

  <section class="gauge" aria-label="Spin">
    <p class="total">
      <strong>"Total {@total}"</strong>
      " = boulders {@total - play.planet.ice} + ice {play.planet.ice}"
    </p>
    if play.planet.rules == :rough and not play.is_over {
      <p class="boil" class.fast={play.planet.boil() > 1}>{words.boil(play.planet)}</p>
    }
    if not play.is_over { <p class="margin">{words.margin(@total)}</p> }
    <div class="ruler">
      for mark in Band.all {
        <div class="band" aria-current={mark == @band} style.--heat={Int(mark)}>
          <b>{mark.title}</b>
          <span>{words.limit(mark)}</span>
        </div>
      }
      if picking.preview is some(turn) {
        <i class="needle coming" style.left="{percent_along(turn.after.planet.total())}%"></i>
      }
      <i class="needle now" style.left="{percent_along(@total)}%"></i>
    </div>
  </section>
}

// The spin rises to the right, so the total falls. The slowest band has no top, so a very large
// total rests at the left end.
fn percent_along(total: Int) -> F64 {
  max(100.0 - 100.0 * (F64(total) + 0.5) / F64(Band.all.size * band_width), 0.0)
}
