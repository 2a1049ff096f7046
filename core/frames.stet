// The allocator of physical pages, and the only code that can retire one. Each call takes constant
// time, even retiring a frame from the middle of the free list.

// The number of a physical page.
pub type Frame = distinct u32

pub type FrameCount = Int where 0 <= it <= 0xffff_ffff

// A free frame knows its position in the free list.
type State = free(u32) | in_use | retired

pub type Frames { states: List<State>, free: List<Frame>, pub readonly usable: Size }
  claim @states.size <= 0xffff_ffff

  // Usable memory is the frames that aren't retired, so each retired one is subtracted just once.
  claim @usable == @states.count(state => state is not :retired)

  // The free list holds exactly the free frames.
  claim @free.size == @states.count(state => state is :free(_))
  claim every at, frame in @free {
    Int(frame) < @states.size and @states[Int(frame)] is :free(position) and position == at
  }
  claim every number, state in @states {
    if state is :free(at) { at < @free.size and Int(@free[at]) == number }
  }

  // Nothing brings a retired frame back.
  claim every pub method {
    every frame: Frame {
      if (old self).is_retired(frame) { @is_retired(frame) }
    }
  }

pub fn Frames.new(count: FrameCount) -> Frames {
  claim result.total() == count and result.usable == count
  claim every frame: Frame { result.is_free(frame) == (Int(frame) < count) }

  // The list is in reverse, so that frame 0 is handed out first.
  Frames {
    states: List.filled_by(count, number => State.free(u32(count - 1 - number))),
    free: List.filled_by(count, at => Frame(u32(count - 1 - at))),
    usable: count,
  }
}

pub fn Frames.total(self) -> Size { @states.size }

pub fn Frames.free_count(self) -> Size {
  claim if every frame: Frame { not @is_in_use(frame) } { result == @usable }

  @free.size
}

pub fn Frames.is_free(self, frame: Frame) -> Bool { @states.get(Int(frame)) is some(:free(_)) }

pub fn Frames.is_in_use(self, frame: Frame) -> Bool { @states.get(Int(frame)) is some(:in_use) }

pub fn Frames.is_retired(self, frame: Frame) -> Bool { @states.get(Int(frame)) is some(:retired) }

pub fn Frames.allocate(edit self) -> Frame? {
  claim @usable == old @usable
  claim match result {
    some(frame) => (old self).is_free(frame)
      and not (old self).is_retired(frame)
      and @is_in_use(frame)
      and only_changed(old self, self, frame)
    none => identical(self, old self) and every frame: Frame { not @is_free(frame) }
  }

  frame = try @free.pop()
  @states[Int(frame)] = :in_use
  frame
}

pub fn Frames.release(edit self, frame: Frame) {
  require @is_in_use(frame)
  claim @is_free(frame) and only_changed(old self, self, frame) and @usable == old @usable

  @states[Int(frame)] = :free(u32(@free.size))
  @free.push(frame)
}

// Takes a frame out of service for good. Doing so again changes nothing.
pub fn Frames.retire(edit self, frame: Frame) {
  require Int(frame) < @total()
  claim @is_retired(frame) and only_changed(old self, self, frame)
  claim @usable == old @usable - if (old self).is_retired(frame) { 0 } else { 1 }

  match @states[Int(frame)] {
    :retired => return
    :in_use => {}
    :free(at) => {
      last = @free[@free.size - 1]
      @states[Int(last)] = :free(at)
      _ = @free.swap_remove(at)
    }
  }

  @states[Int(frame)] = :retired
  @usable -= 1
}

spec fn only_changed(before: Frames, after: Frames, frame: Frame) -> Bool {
  after.total() == before.total() and every other: Frame {
    other == frame
      or (after.is_free(other) == before.is_free(other)
        and after.is_retired(other) == before.is_retired(other))
  }
}
