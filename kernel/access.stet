// A task's reads and writes, and the page faults that they cause.
part of hwpoison

// Returns bytes from a task's memory. They may cross pages, but not leave their region.
pub fn Kernel.read(edit self, task: TaskId, address: Int, size: Size) -> List<u8> fails Error {
  @check_access(task, address, size)
  var bytes = List.filled(size, u8(0))
  @read_into(task, address, edit bytes)
  bytes
}

// The same as `read`, without allocating. If a page fails, the buffer has the pages before it.
pub fn Kernel.read_into(edit self, task: TaskId, address: Int, edit buffer: [u8]) fails Error {
  @check_access(task, address, buffer.size)
  var done = 0
  while done < buffer.size {
    decreases buffer.size - done

    piece = @piece_at(address + done, buffer.size - done)
    edit target = buffer[done..done + piece.size]
    if @frame_to_read(User { task, page: piece.page }) is some(frame) {
      target.copy_from(@ram.page(frame)[piece.offset..piece.offset + piece.size])
    } else {
      target.fill(0)
    }

    done += piece.size
  }
}

// If a page fails, the pages before it stay written, as they would on a real machine.
pub fn Kernel.write(edit self, task: TaskId, address: Int, bytes: [u8]) fails Error {
  @check_access(task, address, bytes.size)
  var done = 0
  while done < bytes.size {
    decreases bytes.size - done

    piece = @piece_at(address + done, bytes.size - done)
    frame = @frame_to_write(User { task, page: piece.page })
    @ram.page(frame)[piece.offset..piece.offset + piece.size]
      .copy_from(bytes[done..done + piece.size])
    done += piece.size
  }
}

// The part of an access that's in one page.
type Piece { page: Int, offset: Int, size: PageSize }

fn Kernel.piece_at(self, address: Int, most: Size) -> Piece {
  offset = address % @page_size()
  Piece { page: address / @page_size(), offset, size: min(most, @page_size() - offset) }
}

fn Kernel.check_access(self, task: TaskId, address: Int, size: Size) {
  @check_running(task)
  region = @region_of(User { task, page: @page_of(address) })
  end = (region.first_page + region.page_count) * @page_size()
  if size > end - address { fail Error.bad_address }
}

fn Kernel.region_of(self, user: User) -> Region {
  at = @task(user.task).find_region(user.page) else fail Error.bad_address
  @task(user.task).regions[at]
}

// Returns none for anonymous memory that has never been written, which reads as zeros.
fn Kernel.frame_to_read(edit self, user: User) -> Frame? {
  match try @task(user.task).pages.get(user.page) {
    :present(mapping) => mapping.frame
    :lost(id) => fail @signal_touch(user.task, id)
  }
}

fn Kernel.frame_to_write(edit self, user: User) -> Frame {
  match @task(user.task).pages.get(user.page) {
    some(:present(mapping)) if @users.is_alone(mapping.link) => mapping.frame
    some(:present(mapping)) => {
      frame = @new_private_frame(user)
      @ram.copy_page(mapping.frame, frame)
      frame
    }
    some(:lost(id)) => fail @signal_touch(user.task, id)
    none => {
      frame = @new_private_frame(user)
      @ram.page(frame).fill(0)
      frame
    }
  }
}

// Gives a task a frame of its own in place of whatever it had. The caller has to fill it.
fn Kernel.new_private_frame(edit self, user: User) -> Frame {
  frame = @allocate(:anonymous) else fail Error.out_of_memory
  @disconnect(user)
  @connect(user, frame)
  frame
}
