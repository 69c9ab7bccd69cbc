// The writes that are on the primary's disk and on their way to its peer's, oldest first.
import json { Json }
import ./volume { Block, Region, Write }

pub data Flying { write: Write, region: Region }

pub type Flight {
  pub readonly writes: Deque<Flying> = Deque(),
  // Lets the journal find an idle region without reading every write.
  counts: Map<Region, Int> = Map(),
}
  claim every region, count in @counts { count == @writes.count(each => each.region == region) }
  claim @writes.all(each => @counts.has(each.region))
  claim every _, count in @counts { count > 0 }

pub Flight is Json

pub fn Flight.new() -> Flight { Flight {} }

pub fn Flight.is_empty(self) -> Bool { @writes.is_empty() }

pub spec fn Flight.to_block(self, block: Block) -> [Write] {
  @writes.items().map(each => each.write).filter(write => write.block == block)
}

pub fn Flight.touches(self, region: Region) -> Bool {
  claim result == @writes.any(each => each.region == region)

  @counts.has(region)
}

// The regions that it touches.
pub spec fn Flight.regions(self) -> [Region] { @counts.keys() }

pub fn Flight.region_count(self) -> Size { @counts.size }

pub fn Flight.add(edit self, take write: Write, region: Region) {
  @writes.push_back(Flying { write, region })
  @counts.increment(region)
}

pub fn Flight.take_oldest(edit self) -> Write? {
  claim if result is some(write) {
    (old @writes).size > 0
      and (old @writes).items()[0].write == write
      and @writes.items() == (old @writes).items()[1..]
  } else {
    @is_empty() and (old self).is_empty()
  }

  oldest = try @writes.pop_front()
  edit count = @counts.get(oldest.region) else panic("every write is counted")
  count -= 1
  if count == 0 { _ = @counts.swap_remove(oldest.region) }
  oldest.write
}

test "a region is busy until its last write has landed" {
  var flight = Flight.new()
  for id in 1..=2 { flight.add(Write { id, block: 5, value: "x" }, 1) }
  expect flight.touches(1) and not flight.touches(0)
  expect flight.take_oldest()?.id == 1 and flight.touches(1)
  expect flight.take_oldest()?.id == 2 and not flight.touches(1)
  expect flight.take_oldest() is none and flight.is_empty()
}
