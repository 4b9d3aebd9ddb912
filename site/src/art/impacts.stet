// Where each thing comes to rest in the picture of the whole garden, and where its noise is
// lettered. This is plain arithmetic, so a test can check that nothing hides anything else.
import ../rules/garden { Garden }
import ../rules/landing { Landing }
import ../story/dates { wedding_day }
import ./scenery
import ./scenes

pub const thing_scale = 0.72
pub const noise_turn = -0.12

// A row of things lies below everyone's chin, and three of them fit one spot.
const row_level = 262.0
const row_spacing = 56.0

// The noises of one spot are stacked between a phone's caption and the tops of the heads.
const noise_level = 118.0
const noise_spacing = 30.0

pub data Noise { x: F64, y: F64, size: F64 }
pub data Impact { landing: Landing, x: F64, y: F64, noise: Noise }

// A thing lands right on whatever is going on, unless it shares its spot or people stand there.
// Then it joins a row in front of them.
pub fn lay_out(garden: Garden, landings: [Landing]) -> List<Impact> {
  // Only the wedding has to make room for several noises.
  size = if garden.day == wedding_day { 18.0 } else { 24.0 }
  List.filled_by(landings.size, i => {
    landing = landings[i]
    spot = landing.flight.spot
    sharing = landings.count(it => it.flight.spot == spot)
    from_middle = F64(landings[..i].count(it => it.flight.spot == spot)) - F64(sharing - 1) / 2.0
    (x, y) = if sharing > 1 or garden.at(spot) is :busy(:vows) | :busy(:photo) {
      (scenery.middle_of(spot), row_level)
    } else {
      scenes.target(garden, spot)
    }

    noise = Noise { x: x.clamp(90, 640), y: noise_level + noise_spacing * from_middle, size }
    Impact { landing, x: x + row_spacing * from_middle, y, noise }
  })
}
