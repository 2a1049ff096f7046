test "a frame that's retired from the middle of the free list is skipped" {
  var frames = Frames.new(3)
  frames.retire(1)
  expect frames.allocate() is some(first)
    and frames.allocate() is some(second)
    and [first, second].sorted() == [Frame(0), Frame(2)]
  expect frames.allocate() is none
}

test "retiring a frame twice subtracts it once" {
  var frames = Frames.new(2)
  frame = frames.allocate() else panic("there are two")
  frames.retire(frame)
  frames.retire(frame)
  expect frames.usable == 1 and frames.free_count() == 1
}

type Number = u32 where it < 5
type Step = allocate | release(Number) | retire(Number)

test "it agrees with two plain sets" (steps: List<Step>) {
  var frames = Frames.new(5), used = Set<Frame>(), retired = Set<Frame>()
  for step in steps {
    match step {
      :allocate => if frames.allocate() is some(frame) {
        expect not used.has(frame) and not retired.has(frame)
        used.add(frame)
      } else {
        expect used.size + retired.size == 5
      }
      :release(number) => if used.swap_remove(Frame(number)) { frames.release(Frame(number)) }
      :retire(number) => {
        frames.retire(Frame(number))
        used.swap_remove(Frame(number))
        retired.add(Frame(number))
      }
    }

    expect frames.usable == 5 - retired.size
    expect frames.free_count() == 5 - retired.size - used.size
  }
}
