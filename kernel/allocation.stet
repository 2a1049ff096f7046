// Handing out frames and taking them back.
part of hwpoison

// The frame still holds whatever its last owner left in it.
fn Kernel.allocate(edit self, owner: Owner) -> Frame? {
  frame = try @frames.allocate()
  @owners[Int(frame)] = owner
  frame
}

fn Kernel.release(edit self, frame: Frame) {
  require @users.is_empty(Int(frame))

  @owners[Int(frame)] = :nobody
  @frames.release(frame)
}
