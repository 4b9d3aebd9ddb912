// Where each thing comes to rest in the picture of the whole garden, and where its noise is
// lettered. This is plain arithmetic, so a test can check that nothing hides anything else.
import ../rules/garden { Garden }
import ../rules/landing { Landing }
import ./scenes

pub const thing_scale = 0.72
pub const noise_turn = -0.12

pub data Noise { x: F64, y: F64, size: F64 }
pub data Impact { landing: Landing, x: F64, y: F64, noise: Noise }

pub fn lay_out(garden: Garden, landings: [Landing]) -> List<Impact> {
  List.filled_by(landings.size, i => {
    spot = landings[i].flight.spot
    (x, y) = scenes.target(garden, spot, landings[..i].count(it => it.flight.spot == spot))
    noise = Noise { x: x.clamp(90, 640), y: 118.0 - 26.0 * F64(i), size: 24 }
    Impact { landing: landings[i], x, y, noise }
  })
}
