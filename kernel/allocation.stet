// Handing out frames and taking them back.
part of hwpoison

// Takes a frame for the kernel's own use. It can't be moved, and losing it halts the machine.
pub fn Kernel.allocate_kernel_frame(edit self) -> Frame fails Error {
  @check_up()
  @allocate(:kernel) else fail Error.out_of_memory
}

pub fn Kernel.free_kernel_frame(edit self, frame: Frame) fails Error {
  @check_frame(frame)
  if @owners[Int(frame)] is not :kernel { fail Error.not_a_kernel_frame }
  @release(frame)
}

// May evict a clean page to make room. The frame still holds whatever its last owner left in it.
fn Kernel.allocate(edit self, owner: Owner) -> Frame? {
  // An eviction frees nothing if the page's frame turns out to be damaged.
  while @frames.free_count() == 0 { @evict(try @evictable.first(0)) }
  frame = try @frames.allocate()
  @owners[Int(frame)] = owner
  frame
}

fn Kernel.evict(edit self, page: FilePage) {
  :clean(frame, _) = @block(page) else panic("only clean pages are in the eviction queue")
  _ = @unmap_users(frame)
  @set_block(page, :on_disk)
  @release(frame)
}

fn Kernel.release(edit self, frame: Frame) {
  require @users.is_empty(Int(frame))

  @owners[Int(frame)] = :nobody
  if @ram.health_of(frame) is :sound { @frames.release(frame) } else { @retire_unused(frame) }
}

fn Kernel.retire_unused(edit self, frame: Frame) {
  _ = @record(frame, :unused)
  @retire(frame)
}

fn Kernel.retire(edit self, frame: Frame) {
  require @users.is_empty(Int(frame))

  @owners[Int(frame)] = :nobody
  @frames.retire(frame)
}
