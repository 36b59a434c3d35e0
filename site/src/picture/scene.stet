// The picture's motion. A scene is never told what happened. It just eases toward whichever planet
// it's shown, so it can't fall out of step with the game.
import ../planet { Planet }
import ../spin { Band }
import ./globe { Globe }

const resting_tilt = 0.34

// `spun` is how far the planet has turned, and `orbit` is how far the viewer has gone round it.
pub data Scene {
  seconds: F64 = 0.0,
  spun: F64 = 0.0,
  orbit: F64 = 0.0,
  tilt: F64 = resting_tilt,
  stretch: F64 = 0.0,
}

pub fn Scene.globe(self, width: F64, height: F64) -> Globe {
  Globe { width, height, turn: @spun - @orbit, tilt: @tilt, stretch: @stretch }
}

// The ring drifts at its own pace, so this is its angle as seen from the ground.
pub fn Scene.ring_angle(self) -> F64 { 0.12 * @seconds - @spun }

pub fn Scene.advance(edit self, seconds: F64, planet: Planet) {
  @seconds += seconds
  @stretch += (F64(Int(planet.band())) / F64(Band.all.size - 1) - @stretch) * easing(seconds, 4.0)
  @spun += (0.3 + 2.4 * @stretch) * seconds
}

// The share of a gap to close in this much time, which gives the same motion at any frame rate.
fn easing(seconds: F64, rate: F64) -> F64 { 1.0 - (-rate * seconds).exp() }
