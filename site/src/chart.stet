// The record's chart, laid out to be drawn. x is the forest's ticks, and y runs down from 0.
import ./life/forest { Forest }
import ./life/pace { ticks_a_second }
import ./record { Reading, Record, span }

pub const height = 1000

// Strippings in the same ten seconds of the clock are stacked. Two that straddle those may share a
// dot.
const stack_ticks = 10 * ticks_a_second
const mark_spacing = 70

pub data Point { x: Int, y: Int }

// Its scale runs from 0 at the bottom to `top`, and its last point is now.
pub data Line { top: Int, points: List<Point> }

pub data Drought { from: Int, to: Int }

pub data Chart {
  left: Int,
  trees: Line,
  beetles: Line,
  droughts: List<Drought>,
  marks: List<Point>,
}

pub fn Chart.of(record: Record, forest: Forest) -> Chart {
  readings = record.readings + [Reading.of(forest)]
  Chart {
    left: forest.ticks - span,
    trees: Line.of(readings, 20, reading => reading.trees),
    beetles: Line.of(readings, 1000, reading => reading.beetles),
    droughts: droughts_in(readings),
    marks: marks_at(record.strippings),
  }
}

// The scale ends at a multiple of `step`.
fn Line.of(readings: [Reading], step: Int, amount: fn(Reading) -> Int) -> Line {
  top = max(readings.map(amount).max() else 0, 1).ceil_div(step) * step
  points = readings.map(one => Point { x: one.ticks, y: height - amount(one) * height / top })
  Line { top, points }
}

fn droughts_in(readings: [Reading]) -> List<Drought> {
  var droughts = List<Drought>(), was_drought = false
  for reading in readings {
    if was_drought {
      droughts[droughts.size - 1].to = reading.ticks
    } else if reading.is_drought {
      droughts.push(Drought { from: reading.ticks, to: reading.ticks })
    }

    was_drought = reading.is_drought
  }

  droughts
}

// A stack that would be taller than the chart is squeezed.
fn marks_at(strippings: [Int]) -> List<Point> {
  var stacks = Map<Int, List<Int>>(), marks = List<Point>()
  for ticks in strippings { stacks.get_or_insert(ticks / stack_ticks, []).push(ticks) }
  for _, stack in stacks {
    rise = min(stack.size * mark_spacing, height)
    for level, x in stack {
      marks.push(Point { x, y: height - level * rise / stack.size })
    }
  }

  marks
}
