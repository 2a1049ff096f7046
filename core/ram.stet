// The simulated memory chips: each frame's bytes, and what error correction would say about them.
import ./frames { Frame, FrameCount }
import ./pages { PageSize, Pages }

// A weak frame still reads correctly, but needs correcting. A broken one has lost its contents.
pub type Health = sound | weak | broken

// A frame gets a page of `cells` when it's first written, so a machine can be far larger than its
// host. Every method that reads or writes them refuses a broken frame.
pub type Ram {
  cells: Pages,
  // For each frame, one more than its index in `cells`, or 0 if it has none. Zeros that are never
  // changed take no host memory.
  slots: List<u32>,
  health: List<Health>,
}
  claim are_apart(@slots, @cells.count())

pub fn Ram.new(count: FrameCount, page_size: PageSize) -> Ram {
  Ram {
    cells: Pages.new([], page_size),
    slots: List.filled(count, u32(0)),
    health: List.filled(count, Health.sound),
  }
}

pub fn Ram.page_size(self) -> PageSize { @cells.page_size }

// How many frames have ever been written.
pub fn Ram.written_count(self) -> Size { @cells.count() }

// This is -1 for a frame that has never been written.
fn Ram.index_of(self, frame: Frame) -> Int { Int(@slots[Int(frame)]) - 1 }

// Returns a frame's index in `cells`, after giving it a page there if it had none.
fn Ram.provide(edit self, frame: Frame) -> Int {
  claim result >= 0 and result == @index_of(frame) and only_changed(old self, self, none)

  if @index_of(frame) < 0 {
    @cells.add_page()
    @slots[Int(frame)] = u32(@cells.count())
  }

  @index_of(frame)
}

pub fn Ram.health_of(self, frame: Frame) -> Health { @health[Int(frame)] }

pub fn Ram.is_broken(self, frame: Frame) -> Bool { @health_of(frame) is :broken }

// The frame has to have been written.
pub fn Ram.page(self, frame: Frame) -> [u8] {
  require not @is_broken(frame)
  claim result.size == @page_size()
  claim every offset in 0..result.size { @byte(frame, offset) == result[offset] }

  @cells.page(@index_of(frame))
}

pub fn Ram.write(edit self, frame: Frame, start: Int, bytes: [u8]) {
  require not @is_broken(frame), 0 <= start <= @page_size() - bytes.size
  claim only_changed(old self, self, frame)
  claim every offset: Int {
    @byte(frame, offset) == (bytes.get(offset - start) else (old self).byte(frame, offset))
  }

  index = @provide(frame)
  @cells.write(index, start, bytes)
}

pub fn Ram.clear(edit self, frame: Frame) {
  require not @is_broken(frame)
  claim only_changed(old self, self, frame) and every offset: Int { @byte(frame, offset) == 0 }

  index = @provide(frame)
  @cells.fill(index, 0)
}

pub fn Ram.copy_page(edit self, from: Frame, to: Frame) {
  require not @is_broken(from), not @is_broken(to)
  claim only_changed(old self, self, to)
  claim every offset: Int { @byte(to, offset) == (old self).byte(from, offset) }

  index = @provide(to)
  @cells.copy_page(@index_of(from), index)
}

pub fn Ram.weaken(edit self, frame: Frame) {
  claim @is_broken(frame) == (old self).is_broken(frame)
  claim only_changed(old self, self, none)

  if not @is_broken(frame) { @health[Int(frame)] = :weak }
}

// Really changes every byte, so that a read which got past the checks would be seen to be wrong.
pub fn Ram.destroy(edit self, frame: Frame) {
  claim @is_broken(frame) and only_changed(old self, self, frame)

  if @is_broken(frame) { return }
  if @index_of(frame) >= 0 { @cells.invert(@index_of(frame)) }
  @health[Int(frame)] = :broken
}

pub spec fn Ram.is_sound(self, frame: Frame) -> Bool { @health.get(Int(frame)) is some(:sound) }

// This is none for each byte of a broken frame.
pub spec fn Ram.byte(self, frame: Frame, offset: Int) -> u8? {
  if @health.get(Int(frame)) is some(:broken) { return none }
  @cells.byte(Int(@slots.get(Int(frame)) else 0) - 1, offset)
}

// Whether each slot is one of `count` pages, and no two frames share one.
spec fn are_apart(slots: [u32], count: Int) -> Bool {
  opaque

  every at, slot in slots {
    slot <= count and every other, it in slots { slot == 0 or other == at or it != slot }
  }
}

pub spec fn only_changed(before: Ram, after: Ram, frame: Frame?) -> Bool {
  after.page_size() == before.page_size() and every other: Frame {
    every offset: Int {
      other == frame or after.byte(other, offset) == before.byte(other, offset)
    }
  }
}
