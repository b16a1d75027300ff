import shading { vec2 }
import ./survey { do_cross, is_inside }

fn cut_of(eater: Size, part: Part, radius: F32, from: Vec2, to: Vec2) -> Cut {
  Cut { from, to, radius, eater, part }
}

fn burrow(from: Vec2, to: Vec2) -> Cut { cut_of(9, :burrow, 0.5, from, to) }

// Every line between two points of a small, skewed grid.
fn lines_near(corner: Vec2) -> List<(Vec2, Vec2)> {
  points = List.filled_by(16, k => corner + vec2(F32(k % 4) * 1.1, F32(k / 4) + F32(k % 4) * 0.3))
  points.flat_map(from => points.filter(to => to != from).map(to => (from, to)))
}

test "cuts that cross always clash, whoever chews them, and so does a larva inside a chamber" {
  parts = [Part.chamber, :corridor, :niche(0), :burrow]
  (first_part, second_part, eater) = (parts[each(0..4)], parts[each(0..4)], each(0, 1))
  others =
    lines_near(vec2(200.4, 90.2)).map(((from, to)) => cut_of(eater, second_part, 0.3, from, to))
  for (from, to) in lines_near(vec2(200, 90)) {
    first = cut_of(0, first_part, if first_part == :chamber { 1.5 } else { 0.3 }, from, to)
    for second in others {
      is_trespass = first_part == :chamber
        and second_part is :niche(_) | :burrow
        and [0, 0.25, 0.5, 0.75, 1].any(
          along => is_inside(first, second.from.mix(second.to, F32(along)))
        )
      if do_cross(first, second) or is_trespass {
        expect clash(first, second) and clash(second, first)
      }
    }
  }
}

test "burrows may brush, but one can't end on another's middle line, or run along it" {
  first = cut_of(0, :burrow, 0.5, vec2(10, 10), vec2(11, 10))
  expect not clash(first, burrow(vec2(10, 10.1), vec2(11, 10.1)))
  expect not clash(first, burrow(vec2(11.1, 9.5), vec2(11.1, 10.5)))
  expect clash(first, burrow(vec2(10.5, 11), vec2(10.5, 10)))
  expect clash(first, burrow(vec2(11, 10), vec2(12, 10)))
  expect clash(first, burrow(vec2(10.5, 10), vec2(11.5, 10)))
  expect not clash(first, Cut { ..first, from: vec2(11, 10), to: vec2(12, 10) })
}

test "corridors meet in their chamber, and a larva may only brush it" {
  chamber = cut_of(0, :chamber, 1.5, vec2(10, 10), vec2(11.5, 10))
  expect not clash(chamber, cut_of(1, :chamber, 1.5, vec2(10, 10), vec2(10, 11.5)))
  expect not clash(chamber, cut_of(1, :corridor, 1, vec2(10, 11.5), vec2(10, 12.5)))
  expect clash(chamber, burrow(vec2(8.6, 9.5), vec2(8.6, 10.5)))
  expect not clash(chamber, burrow(vec2(8.4, 9.5), vec2(8.4, 10.5)))
}

test "only a mother's own niches open from her corridor, and nobody runs along inside its wall" {
  corridor = cut_of(0, :corridor, 1, vec2(10, 10), vec2(11, 10))
  niche = cut_of(1, :niche(0), 0.3, vec2(11, 10.95), vec2(11, 11.9))
  expect not clash(corridor, niche)
  expect clash(corridor, Cut { ..niche, part: :niche(2) })
  expect clash(corridor, burrow(vec2(10, 10.9), vec2(11, 10.9)))
  expect clash(burrow(vec2(10, 10.9), vec2(11, 10.9)), corridor)
  expect not clash(corridor, burrow(vec2(10, 11.1), vec2(11, 11.1)))
}
