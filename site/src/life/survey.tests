// Follows a gallery's tunnels as they're drawn. It's a check on the code that digs them, so it
// shares none of that code, and works in F64.
import shading { Vec2, vec2 }
import ../rules/bark { Meal }
import ./cut { Cut }
import ./gallery { Gallery }

// Positive if the point is on one side of the cut's middle line, and negative on the other.
fn side_of(cut: Cut, point: Vec2) -> F64 {
  (x, y) = (F64(cut.from.x), F64(cut.from.y))
  (F64(cut.to.x) - x) * (F64(point.y) - y) - (F64(cut.to.y) - y) * (F64(point.x) - x)
}

pub fn do_cross(a: Cut, b: Cut) -> Bool {
  side_of(a, b.from) * side_of(a, b.to) < 0 and side_of(b, a.from) * side_of(b, a.to) < 0
}

// Whether a point is inside the shape that's drawn for a cut, by more than a rounding error.
pub fn is_inside(cut: Cut, point: Vec2) -> Bool {
  (x, y) = (F64(point.x - cut.from.x), F64(point.y - cut.from.y))
  (dx, dy) = (F64(cut.to.x - cut.from.x), F64(cut.to.y - cut.from.y))
  along = max(0, min((x * dx + y * dy) / (dx * dx + dy * dy), 1))
  ((x - dx * along).powi(2) + (y - dy * along).powi(2)).sqrt() < F64(cut.radius) - 0.001
}

// The places where one cut crosses another. Those that do have to lie over a common patch.
pub fn crossings(gallery: Gallery) -> List<Vec2> {
  cuts = gallery.tunnels.cuts
  var over = Map<(Int, Int), List<Int>>(), crossers = Set<Int>()
  for number, cut in cuts {
    (low, high) = (cut.from.min(cut.to), cut.from.max(cut.to))
    for column in low.x.to_int_clamped(0, 999)..=high.x.to_int_clamped(0, 999) {
      for row in low.y.to_int_clamped(0, 999)..=high.y.to_int_clamped(0, 999) {
        edit earlier = over.get_or_insert((column, row), [])
        if earlier.any(other => do_cross(cut, cuts[other])) { crossers.add(number) }
        earlier.push(number)
      }
    }
  }

  var places = List<Vec2>()
  for number in crossers { places.push(cuts[number].to) }
  places
}

// The places where the middle line of a larva's tunnel is inside an entrance chamber.
pub fn trespasses(gallery: Gallery) -> List<Vec2> {
  cuts = gallery.tunnels.cuts
  entrances = cuts.filter(cut => gallery.chambers.any(chamber => chamber.at == cut.from))
  var places = List<Vec2>()
  for cut in cuts {
    if gallery.occupants[cut.eater].is_mother() { continue }
    if gallery.chambers.all(chamber => (chamber.at - cut.to).length() > 6) { continue }
    points = List.filled_by(11, k => cut.from.mix(cut.to, F32(k) / 10))
    if points.any(at => entrances.any(entrance => is_inside(entrance, at))) { places.push(cut.to) }
  }

  places
}

// The occupants whose tunnel doesn't begin where it should: a mother's in the middle of a chamber,
// and a larva's in its own mother's corridor.
pub fn strays(gallery: Gallery) -> List<Int> {
  var firsts = Map<Int, Vec2>(), corridors = Map<Int, List<Cut>>()
  for cut in gallery.tunnels.cuts {
    occupant = gallery.occupants[cut.eater]
    if not firsts.has(cut.eater) { firsts[cut.eater] = cut.from }
    if occupant.is_mother() { corridors.get_or_insert(occupant.tag, []).push(cut) }
  }

  List.filled_by(gallery.occupants.size, number => number).filter(number => {
    start = firsts.get(number) else return true
    occupant = gallery.occupants[number]
    if occupant.is_mother() { return gallery.chambers.all(chamber => chamber.at != start) }
    not corridors[occupant.tag].any(cut => is_inside(cut, start))
  })
}

// The meals whose patch its eater's tunnel doesn't touch. The middle of a patch is at most 0.71
// from any point of it, and a diagonal bite also takes the corner that it brushes past.
pub fn stolen_meals(gallery: Gallery) -> List<Meal> {
  var tunnels = Map<Int, List<Cut>>()
  for cut in gallery.tunnels.cuts {
    tunnels.get_or_insert(cut.eater, []).push(Cut { ..cut, radius: max(cut.radius, 0.5) + 0.71 })
  }

  gallery.tunnels.bark.meals.filter(meal => {
    middle = vec2(F32(meal.patch % bark.columns), F32(meal.patch / bark.columns)) + 0.5
    not tunnels[meal.eater].any(cut => is_inside(cut, middle))
  })
}

pub fn expect_untangled(gallery: Gallery) {
  expect crossings(gallery) == []
  expect trespasses(gallery) == []
  expect strays(gallery) == []
}
