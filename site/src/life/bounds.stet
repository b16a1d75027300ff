// Rectangles on a trunk's sheet of bark, and the square blocks of the sheet that they reach into.
import shading { Vec2 }

// This is in patches.
const block_width: F32 = 4

// A column and a row.
pub type Block = (Int, Int)

pub data Bounds { low: Vec2, high: Vec2 }

fn Bounds.holds(self, at: Vec2) -> Bool { @low.x <= at.x <= @high.x and @low.y <= at.y <= @high.y }

pub fn Bounds.overlaps(self, other: Bounds) -> Bool {
  claim if result {
    any block: Block { @reaches(block) and other.reaches(block) }
  }

  // If they share any point, they share this one, and so the block that it's in.
  corner = @low.max(other.low)
  proof held_is_reached(self, corner)
  proof held_is_reached(other, corner)
  @holds(corner) and other.holds(corner)
}

proof fn held_is_reached(bounds: Bounds, at: Vec2) {
  claim if bounds.holds(at) { bounds.reaches((block_of(at.x), block_of(at.y))) }

  blocks_are_in_order(bounds.low.x, at.x)
  blocks_are_in_order(at.x, bounds.high.x)
  blocks_are_in_order(bounds.low.y, at.y)
  blocks_are_in_order(at.y, bounds.high.y)
}

proof fn blocks_are_in_order(a: F32, b: F32) {
  claim if a <= b { block_of(a) <= block_of(b) }
}

fn block_of(place: F32) -> Int { (place / block_width).to_int_clamped(0, 99) }

pub spec fn Bounds.reaches(self, block: Block) -> Bool {
  block_of(@low.x) <= block.0 <= block_of(@high.x)
    and block_of(@low.y) <= block.1 <= block_of(@high.y)
}

fn Bounds.blocks(self) -> List<Block> {
  claim every block: Block { result.has(block) == @reaches(block) }

  var blocks = List<Block>()
  for column in block_of(@low.x)..=block_of(@high.x) {
    for row in block_of(@low.y)..=block_of(@high.y) {
      invariant every block: Block {
        blocks.has(block) == (@reaches(block) and block < (column, row))
      }

      blocks.push((column, row))
    }
  }

  blocks
}

// The numbers of some things, filed under each block that their bounds reach into.
pub type Filing { numbers: Map<Block, List<Size>> = Map() }

pub fn Filing.new() -> Filing { Filing {} }

pub spec fn Filing.has(self, block: Block, number: Int) -> Bool {
  @numbers.has(block) and @numbers[block].has(number)
}

pub fn Filing.add(edit self, bounds: Bounds, number: Size) {
  claim every block: Block {
    every other: Size {
      @has(block, other)
        == ((old self).has(block, other) or (other == number and bounds.reaches(block)))
    }
  }

  blocks = bounds.blocks()
  for done, next in blocks {
    invariant every block: Block {
      every other: Size {
        @has(block, other)
          == ((old self).has(block, other) or (other == number and blocks[..done].has(block)))
      }
    }

    @numbers.get_or_insert(next, []).push(number)
  }
}

// All that's filed under the blocks that these bounds reach into. A number may come more than once.
pub fn Filing.near(self, bounds: Bounds) -> List<Size> {
  claim every number: Size {
    result.has(number) == any block: Block { bounds.reaches(block) and @has(block, number) }
  }

  bounds.blocks().flat_map(block => @numbers.get(block) else [])
}
