// The simulated memory chips: each frame's bytes, and what error correction would say about them.
import ./frames { Frame, FrameCount }
import ./pages { PageSize, Pages }

// A weak frame still reads correctly, but needs correcting. A broken one has lost its contents.
pub type Health = sound | weak | broken

// `cells` only reaches as far as the highest frame that has been used, so a machine can be far
// larger than its host. Every method that reads or writes them refuses a broken frame.
pub type Ram { cells: Pages, health: List<Health> }

pub fn Ram.new(count: FrameCount, page_size: PageSize) -> Ram {
  Ram { cells: Pages.new([], page_size), health: List.filled(count, Health.sound) }
}

pub fn Ram.page_size(self) -> PageSize { @cells.page_size }

// Has to be called before a frame's bytes are first used.
pub fn Ram.provide(edit self, frame: Frame) {
  claim only_changed(old self, self, none)

  @cells.grow_to(Int(frame) + 1)
}

pub fn Ram.health_of(self, frame: Frame) -> Health { @health[Int(frame)] }

pub fn Ram.is_broken(self, frame: Frame) -> Bool { @health_of(frame) is :broken }

pub fn Ram.page(self, frame: Frame) -> [u8] {
  require not @is_broken(frame)
  claim result.size == @page_size()
  claim every offset in 0..result.size { @byte(frame, offset) == result[offset] }

  @cells.page(Int(frame))
}

pub fn Ram.write(edit self, frame: Frame, start: Int, bytes: [u8]) {
  require not @is_broken(frame), 0 <= start <= @page_size() - bytes.size
  claim only_changed(old self, self, frame)
  claim every offset: Int {
    @byte(frame, offset) == (bytes.get(offset - start) else (old self).byte(frame, offset))
  }

  @cells.write(Int(frame), start, bytes)
}

pub fn Ram.clear(edit self, frame: Frame) {
  require not @is_broken(frame)
  claim only_changed(old self, self, frame) and every offset: Int { @byte(frame, offset) == 0 }

  @cells.fill(Int(frame), 0)
}

pub fn Ram.copy_page(edit self, from: Frame, to: Frame) {
  require not @is_broken(from), not @is_broken(to)
  claim only_changed(old self, self, to)
  claim every offset: Int { @byte(to, offset) == (old self).byte(from, offset) }

  @cells.copy_page(Int(from), Int(to))
}

pub fn Ram.weaken(edit self, frame: Frame) {
  claim @is_broken(frame) == (old self).is_broken(frame)
  claim only_changed(old self, self, none)

  if not @is_broken(frame) { @health[Int(frame)] = :weak }
}

// Really changes every byte, so that a read which got past the checks would be seen to be wrong.
pub fn Ram.destroy(edit self, frame: Frame) {
  claim @is_broken(frame) and only_changed(old self, self, frame)

  if @is_broken(frame) { return }
  if Int(frame) < @cells.count() { @cells.invert(Int(frame)) }
  @health[Int(frame)] = :broken
}

pub spec fn Ram.is_sound(self, frame: Frame) -> Bool { @health.get(Int(frame)) is some(:sound) }

// This is none for each byte of a broken frame.
pub spec fn Ram.byte(self, frame: Frame, offset: Int) -> u8? {
  if @health.get(Int(frame)) is some(:broken) { none } else { @cells.byte(Int(frame), offset) }
}

pub spec fn only_changed(before: Ram, after: Ram, frame: Frame?) -> Bool {
  after.page_size() == before.page_size() and every other: Frame {
    every offset: Int {
      other == frame or after.byte(other, offset) == before.byte(other, offset)
    }
  }
}
