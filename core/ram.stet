// The simulated memory chips: each frame's bytes, and what error correction would say about them.
import ./frames { Frame, FrameCount }

// A weak frame still reads correctly, but needs correcting. A broken one has lost its contents.
pub type Health = sound | weak | broken

// The largest is a gigantic page of 1 GiB.
pub type PageSize = Int where 1 <= it <= 1 << 30

// `bytes` only reaches as far as the highest frame that has been used, so a machine can be far
// larger than its host.
pub type Ram { bytes: List<u8>, health: List<Health>, pub readonly page_size: PageSize }

pub fn Ram.new(count: FrameCount, page_size: PageSize) -> Ram {
  Ram { bytes: [], health: List.filled(count, Health.sound), page_size }
}

// Has to be called before a frame's bytes are first used.
pub fn Ram.provide(edit self, frame: Frame) { @bytes.grow_to((Int(frame) + 1) * @page_size, 0) }

pub fn Ram.health_of(self, frame: Frame) -> Health { @health[Int(frame)] }

pub fn Ram.is_broken(self, frame: Frame) -> Bool { @health_of(frame) is :broken }

// This and `copy_page` are the only ways to a frame's bytes, and both refuse a broken frame.
pub fn Ram.page(self, frame: Frame) -> edit [u8] {
  require not @is_broken(frame)

  start = Int(frame) * @page_size
  @bytes[start..start + @page_size]
}

pub fn Ram.copy_page(edit self, from: Frame, to: Frame) {
  require not @is_broken(from), not @is_broken(to)

  @bytes.copy_items(Int(from) * @page_size, Int(to) * @page_size, @page_size)
}

pub fn Ram.weaken(edit self, frame: Frame) {
  claim @is_broken(frame) == (old self).is_broken(frame)

  if not @is_broken(frame) { @health[Int(frame)] = :weak }
}

// Really changes every byte, so that a read which got past the checks would be seen to be wrong.
pub fn Ram.destroy(edit self, frame: Frame) {
  claim @is_broken(frame)

  if @is_broken(frame) { return }
  if Int(frame) * @page_size < @bytes.size {
    for edit byte in @page(frame) { byte = ~byte }
  }

  @health[Int(frame)] = :broken
}
