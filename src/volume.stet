// The words that every other module shares: the two servers, blocks, regions and writes.
import json { Json }

pub type Side = a | b

pub fn Side.other(self) -> Side {
  if self is :a { :b } else { :a }
}

pub type Block = Size
pub type Region = Size
pub type Count = Int where it >= 1

// `region_size` is in blocks, and `journal_size` is how many regions can be active at once.
pub data Geometry { blocks: Count = 16, region_size: Count = 4, journal_size: Count = 2 }

pub fn Geometry.region_of(self, block: Block) -> Region { block / @region_size }

// The last region may be shorter than the others.
pub fn Geometry.blocks_in(self, region: Region) -> List<Block> {
  claim every block: Block {
    result.has(block) == (block < @blocks and @region_of(block) == region)
  }

  first = region * @region_size
  var blocks = List<Block>()
  for block in first..min(first + @region_size, @blocks) { blocks.push(block) }
  blocks
}

// The blocks come in order, even if the regions don't.
pub fn Geometry.blocks_in_all(self, regions: [Region]) -> List<Block> {
  claim every block: Block {
    result.has(block) == (block < @blocks and regions.has(@region_of(block)))
  }

  regions.sorted().flat_map(region => @blocks_in(region))
}

// Writes are numbered from 1, in the order that clients make them.
pub type WriteNumber = Size where it >= 1
pub data Write { id: WriteNumber, block: Block, value: Text }

pub Write is Json

pub Write is Shown {
  fn text(self) -> Text { "write {@id} (block {@block} = {@value})" }
}

// A block remembers which write filled it, so that two writes of one value can be told apart.
pub type Content = empty | foreign | written(Write)

pub Content is Json

pub Content is Shown {
  fn text(self) -> Text {
    match self {
      :empty => "."
      :foreign => "?"
      :written(write) => write.value
    }
  }
}

test "the last region ends with the volume" {
  geometry = Geometry { blocks: 6, region_size: 4 }
  expect geometry.blocks_in(geometry.region_of(3)) == [0, 1, 2, 3]
  expect geometry.blocks_in(geometry.region_of(4)) == [4, 5]
}
