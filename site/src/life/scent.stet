// The two scents in the air. The invitation carries a long way, and the crowding signal stays close
// to its trunk. So a full tree still draws beetles from afar, and then turns them onto its
// neighbors.
import shading { Vec2, clamp, mix, vec2 }
import ../rules/choice { Signals }
import ./ground
import ./weather { Weather }

// The air reaches some way past the forest on every side.
pub const columns = 92
pub const rows = 60
const cell_size: F32 = 2.5
const extent: Vec2 = vec2(F32(columns), F32(rows)) * cell_size

pub data Odor { invitation: F32 = 0, crowding: F32 = 0 }
pub Odor is vector

// How fast each scent diffuses, in square ground units a second, and how much of it fades in one.
const spreading = Odor { invitation: 14, crowding: 7 }
const fading = Odor { invitation: 0.16, crowding: 0.3 }

// Each step works out the new cells from the old, so the two lists take turns. The cells around the
// edge stay empty, and whatever drifts into them is gone.
pub type Air { pub readonly cells: List<Odor>, spare: List<Odor> }

pub fn Air.new() -> Air {
  clean = List.filled(columns * rows, Odor {})
  Air { cells: clean, spare: clean }
}

// Where a place on the floor is in the air, from (0, 0) at one corner to (1, 1) at the other.
pub fn to_uv(at: Vec2) -> Vec2 { (at - ground.size / 2) / extent + 0.5 }

// The cell whose center is above and to the left of a place, and how far past it the place is.
fn locate(at: Vec2) -> (Int, Vec2) {
  uv = to_uv(at)
  x = clamp(uv.x * F32(columns) - 0.5, 1, F32(columns) - 2.01)
  y = clamp(uv.y * F32(rows) - 0.5, 1, F32(rows) - 2.01)
  (column, row) = (x.to_int_clamped(0, columns), y.to_int_clamped(0, rows))
  (row * columns + column, vec2(x - F32(column), y - F32(row)))
}

pub fn Air.smell(self, at: Vec2) -> Odor {
  (cell, past) = locate(at)
  (a, b) = (@cells[cell], @cells[cell + 1])
  (c, d) = (@cells[cell + columns], @cells[cell + columns + 1])
  Odor {
    invitation: blend(a.invitation, b.invitation, c.invitation, d.invitation, past),
    crowding: blend(a.crowding, b.crowding, c.crowding, d.crowding, past),
  }
}

fn blend(a: F32, b: F32, c: F32, d: F32, past: Vec2) -> F32 {
  mix(mix(a, b, past.x), mix(c, d, past.x), past.y)
}

// What a beetle has to weigh here.
pub fn Air.signals(self, at: Vec2) -> Signals {
  claim is_rounded_down(@smell(at).invitation, result.invitation)
  claim is_rounded_down(@smell(at).crowding, result.crowding)

  odor = @smell(at)
  Signals {
    invitation: odor.invitation.to_int_clamped(0, 99_999),
    crowding: odor.crowding.to_int_clamped(0, 99_999),
  }
}

spec fn is_rounded_down(amount: F32, whole: Size) -> Bool {
  if 0 <= amount <= 99_999 { F32(whole) == amount.floor() }
}

pub fn Air.release(edit self, at: Vec2, odor: Odor) {
  (cell, past) = locate(at)
  @cells[cell] += odor * ((1 - past.x) * (1 - past.y))
  @cells[cell + 1] += odor * (past.x * (1 - past.y))
  @cells[cell + columns] += odor * ((1 - past.x) * past.y)
  @cells[cell + columns + 1] += odor * (past.x * past.y)
}

// Takes this share of the scent out of the air within reach of a place.
pub fn Air.rinse(edit self, at: Vec2, reach: F32, share: F32) {
  center = to_uv(at) * extent
  for cell in 0..@cells.size {
    place = vec2(F32(cell % columns) + 0.5, F32(cell / columns) + 0.5) * cell_size
    if (place - center).length_squared() < reach * reach { @cells[cell] *= 1 - share }
  }
}

// A step has to be shorter than a tenth of a second, or the sums overshoot.
pub fn Air.step(edit self, seconds: F32, weather: Weather) {
  gust = weather.wind * (seconds / cell_size / 2)
  spread = spreading * (seconds / (cell_size * cell_size))
  kept = Odor { invitation: 1, crowding: 1 } - fading * (seconds * (1 + weather.rain * 2))
  for row in 1..rows - 1 {
    for cell in row * columns + 1..(row + 1) * columns - 1 {
      (here, left, right) = (@cells[cell], @cells[cell - 1], @cells[cell + 1])
      (above, below) = (@cells[cell - columns], @cells[cell + columns])
      excess = left + right + above + below - here * 4
      blown = here + (left - right) * gust.x + (above - below) * gust.y
      @spare[cell] = Odor {
        invitation: (blown.invitation + excess.invitation * spread.invitation) * kept.invitation,
        crowding: (blown.crowding + excess.crowding * spread.crowding) * kept.crowding,
      }
    }
  }

  swap(edit @cells, edit @spare)
}
