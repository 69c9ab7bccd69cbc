// A simulated block device and its metadata, which are all that a server keeps through a crash.
//
// Each update is atomic and durable, and the power can fail after any one of them. So the order of
// a server's updates matters, as it does on a real disk.
import json { Json }
import ./history { Generation, History }
import ./volume { Block, Content, Count, Geometry, Region, Side, Write }

pub data PowerCut {}

pub type Disk {
  pub readonly geometry: Geometry,
  pub readonly blocks: List<Content>,
  // It reaches back to the last generation that the peer is known to have had.
  pub readonly history: History,
  // The current generation was begun without the peer, which is therefore outdated.
  pub readonly is_alone: Bool = false,
  pub readonly is_outdated: Bool = false,
  // The blocks that may differ from the peer's.
  pub readonly marks: Set<Block> = Set(),
  // The regions where a mirrored write may be under way, oldest first.
  pub readonly journal: List<Region> = [],
  updates_until_power_cut: Count? = none,
}
  claim @blocks.size == @geometry.blocks

  // allow(slow-guard): only a test writes a disk as JSON, and nothing reads one
  claim every region in @journal { @journal.count(each => each == region) == 1 }

pub Disk is Json

// One half of a new volume.
pub fn Disk.new(geometry: Geometry) -> Disk {
  first = Generation { volume: :ours, number: 0, author: :a }
  Disk { geometry, blocks: List.filled(geometry.blocks, Content.empty), history: [first] }
}

// A disk out of some other machine, with data and a history of its own.
pub fn Disk.foreign(geometry: Geometry) -> Disk {
  generation = Generation { volume: :foreign, number: 7, author: :a }
  Disk { geometry, blocks: List.filled(geometry.blocks, Content.foreign), history: [generation] }
}

pub fn Disk.is_foreign(self) -> Bool {
  @history.last() is some(current) and current.volume is :foreign
}

// Its generation of our volume. A blank or foreign disk has none.
pub fn Disk.generation(self) -> Generation? {
  if @is_foreign() { none } else { @history.last() }
}

pub fn Disk.fail_power_after(edit self, updates: Count?) { @updates_until_power_cut = updates }

fn Disk.end_update(edit self) {
  left = @updates_until_power_cut else return
  @updates_until_power_cut = Count.of(left - 1)
  if left == 1 { fail PowerCut {} }
}

// Whether the next resynchronization would copy this block, even after a crash.
pub fn Disk.is_covered(self, block: Block) -> Bool {
  @marks.has(block) or @journal.has(@geometry.region_of(block))
}

// Stores a client's write, before the peer has it.
pub fn Disk.write(edit self, write: Write) {
  proved require @is_covered(write.block)

  @blocks[write.block] = :written(write)
  @end_update()
}

// Stores what the peer has already.
pub fn Disk.store(edit self, block: Block, take content: Content) {
  @blocks[block] = content
  @end_update()
}

// Marks that are set already cost no update.
pub fn Disk.mark(edit self, blocks: [Block]) {
  claim every block: Block {
    @marks.has(block) == (blocks.has(block) or (old @marks).has(block))
  }

  if blocks.all(block => @marks.has(block)) { return }
  @marks.extend(blocks)
  @end_update()
}

pub fn Disk.unmark(edit self, block: Block) {
  if @marks.swap_remove(block) { @end_update() }
}

pub fn Disk.marked_blocks(self) -> List<Block> {
  claim every block: Block {
    result.count_of(block) == if @marks.has(block) { 1 } else { 0 }
  }

  @marks.keys().sorted()
}

pub fn Disk.is_journal_full(self) -> Bool { @journal.size >= @geometry.journal_size }

pub fn Disk.activate(edit self, region: Region, retiring: Region?) {
  proved require not @journal.has(region)

  @journal.retain(active => active != retiring)
  @journal.push(region)
  @end_update()
}

pub fn Disk.retire(edit self, regions: Set<Region>) {
  @journal.retain(active => not regions.has(active))
  @end_update()
}

// Any update also brings a power cut nearer.
pub spec fn Disk.differs_only_in_journal(self, other: Disk) -> Bool {
  identical(self, Disk {
    ..other,
    journal: @journal,
    updates_until_power_cut: @updates_until_power_cut,
  })
}

pub fn Disk.journaled_blocks(self) -> List<Block> {
  claim every block: Block {
    result.has(block) == (block < @geometry.blocks and @journal.has(@geometry.region_of(block)))
  }

  @geometry.blocks_in_all(@journal)
}

pub fn Disk.clear_journal(edit self) {
  if @journal.is_empty() { return }
  @journal.clear()
  @end_update()
}

pub fn Disk.outdate(edit self) {
  if @is_outdated { return }
  @is_outdated = true
  @end_update()
}

// Makes it a blank disk that needs every block.
pub fn Disk.forget_history(edit self) {
  claim every block: Block {
    @marks.has(block) == (block < @geometry.blocks or (old @marks).has(block))
  }

  claim @history.size == 0 and @is_outdated

  @history.clear()
  @is_outdated = true
  for block in 0..@geometry.blocks { @marks.add(block) }
  @end_update()
}

pub fn Disk.next_generation(self, author: Side) -> Generation {
  current = @generation() else panic("a blank or foreign disk never leads, and is never the source")
  Generation { volume: current.volume, number: current.number + 1, author }
}

pub fn Disk.begin_alone(edit self, author: Side) {
  @history.push(@next_generation(author))
  @is_alone = true
  @end_update()
}

// Ends a resynchronization at its source. The peer is in `peer_generation`, and never goes back,
// so older generations are dropped.
pub fn Disk.begin_shared(edit self, author: Side, peer_generation: Generation?) {
  next = @next_generation(author)

  // allow(slow-guard): a history has only a few generations
  if peer_generation is some(oldest) { @history.retain(past => past.number >= oldest.number) }
  @history.push(next)
  @is_alone = false
  @end_update()
}

// Ends a resynchronization at its target.
pub fn Disk.adopt(edit self, take history: History) {
  @history = history
  @is_alone = false
  @is_outdated = false
  @end_update()
}
