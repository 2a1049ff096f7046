// A task's reads and writes, which go a page at a time.
part of hwpoison

// Returns bytes from a task's memory. They may cross pages, but not leave their region.
pub fn Kernel.read(edit self, task: TaskId, address: Int, size: Size) -> List<u8> fails Error {
  claim if succeeds and (old self).is_valid() {
    result.size == size and (old self).has_bytes(task, address, result)
  }

  claim if (old self).is_valid() and (old self).is_intact(task, address, size) {
    @is_fair_call(old self, task, if fails error { error } else { none })
  }

  claim @heeds_policies(old self, toucher: task)

  _ = @region_for(task, address, size)
  var bytes = List.filled(size, u8(0))
  @read_into(task, address, edit bytes)
  bytes
}

// The same as `read`, without allocating. If a page fails, the buffer has the pages before it.
pub fn Kernel.read_into(edit self, task: TaskId, address: Int, edit buffer: [u8]) fails Error {
  // A read that succeeds gives the task's own bytes, so none of them was lost.
  claim if succeeds and (old self).is_valid() { (old self).has_bytes(task, address, buffer) }

  // Damage that it finds in a clean page does no harm. Only a loss that's found by a write-back
  // can.
  claim if (old self).is_valid() and (old self).is_intact(task, address, buffer.size) {
    @is_fair_call(old self, task, if fails error { error } else { none })
  }

  claim @heeds_policies(old self, toucher: task)

  region = @region_for(task, address, buffer.size)
  var done = 0
  while done < buffer.size {
    decreases buffer.size - done
    invariant if (old self).is_valid() {
      @only_write_backs_harm(old self) and @spares_the_whole(old self) and @loses_nothing(old self)
    }

    invariant if (old self).is_valid() {
      @preserves(old self)
        and @is_running(task)
        and (old self).has_bytes(task, address, buffer[..done])
    }

    piece = @piece_at(address + done, buffer.size - done)
    proof intact_lacks_no_data(old self, task, address + done, piece)
    prove if (old self).is_valid() { @can_touch(User { task, page: piece.page }, region) }
    @read_piece(
      User { task, page: piece.page },
      region,
      piece.offset,
      edit buffer[done..done + piece.size],
    )
    proof piece_has_bytes(old self, task, address + done, piece, buffer[done..done + piece.size])
    prove if (old self).is_valid() {
      (old self).has_bytes(task, address + done, buffer[done..done + piece.size])
    }

    done += piece.size
  }

  @trim_links()
}

// If a page fails, the pages before it stay written, as they would on a real machine.
pub fn Kernel.write(edit self, task: TaskId, address: Int, bytes: [u8]) fails Error {
  claim if succeeds and (old self).is_valid() { @has_bytes(task, address, bytes) }

  // Nothing else changes, and no lost page is written over.
  claim if (old self).is_valid() {
    match (old self).region_at(task, address) {
      some(region) => any count in 0..=bytes.size {
        @has_written(
          old self,
          Write { task, region, page_size: @page_size(), address, bytes },
          count,
        ) and (fails or count == bytes.size)
      }
      none => fails and @keeps_data(old self)
    }
  }

  claim if (old self).is_valid() and (old self).is_intact(task, address, bytes.size) {
    @is_fair_call(old self, task, if fails error { error } else { none })
  }

  claim @heeds_policies(old self, toucher: task)

  region = @region_for(task, address, bytes.size)
  spec write = Write { task, region, page_size: @page_size(), address, bytes }
  var done = 0
  while done < bytes.size {
    decreases bytes.size - done
    invariant done == 0 or done == bytes.size or (address + done) % @page_size() == 0
    invariant @heeds_policies(old self, toucher: task) and @keeps_policies(old self, but: none)
    invariant if (old self).is_valid() {
      @only_write_backs_harm(old self) and @spares_the_whole(old self) and @loses_nothing(old self)
    }

    invariant if (old self).is_valid() {
      @is_valid()
        and @has_only_stopped_tasks(old self)
        and @is_running(task)
        and @has_written(old self, write, done)
    }

    piece = @piece_at(address + done, bytes.size - done)
    user = User { task, page: piece.page }
    proof intact_lacks_no_data(old self, task, address + done, piece)
    prove if (old self).is_valid() { @can_touch(user, region) }
    spec before = self
    @write_piece(user, region, piece.offset, bytes[done..done + piece.size])
    proof if (old self).is_valid() { writes_a_piece(old self, before, self, write, done, piece) }
    done += piece.size
    @meet_limit()
    @check_survived(task)
  }

  @trim_links()
  proof if (old self).is_valid() { reads_back(old self, self, write) }
}

// The part of an access that's in one page.
type Piece { page: Int, offset: Int, size: PageSize }

fn Kernel.piece_at(self, address: Int, most: Size) -> Piece {
  claim if address >= 0 {
    result.page * @page_size() + result.offset == address
      and 0 <= result.offset
      and result.size == min(most, @page_size() - result.offset)
  }

  offset = address % @page_size()
  Piece { page: address / @page_size(), offset, size: min(most, @page_size() - offset) }
}

// Returns the region that holds the whole of an access.
fn Kernel.region_for(self, task: TaskId, address: Int, size: Size) -> Region {
  claim if succeeds { @is_running(task) and @tasks[Int(task)].layout.has(result) }
  claim if succeeds {
    0 <= address
      and result.first_page * @page_size() <= address
      and address + size
        <= (result.first_page + result.page_count) * @page_size()
        <= Int.max_value()
  }

  claim if succeeds { @region_at(task, address) == result }

  @check_running(task)
  region = @tasks[Int(task)].layout.find(@page_of(address)) else fail Error.bad_address
  end = (region.first_page + region.page_count) * @page_size()
  if size > end - address { fail Error.bad_address }
  region
}

fn Kernel.read_piece(edit self, user: User, region: Region, start: Int, edit target: [u8]) {
  spec is_ready = (old self).can_touch(user, region)

  claim if is_ready { @preserves(old self) }
  claim if is_ready and succeeds {
    @is_running(user.task)
      and every at, byte in target { (old self).task_byte(user, start + at) == byte }
  }

  claim if is_ready and succeeds and target.size > 0 { not (old self).lacks_data(user) }
  claim @is_fair_touch(old self, user, region, if fails error { error } else { none })

  if @frame_to_read(user, region) is some(frame) {
    target.copy_from(@ram.page(frame)[start..start + target.size])
  } else {
    target.fill(0)
  }
}

fn Kernel.write_piece(edit self, user: User, region: Region, start: Int, bytes: [u8]) {
  spec is_ready = (old self).can_touch(user, region)

  claim if is_ready and fails { @preserves(old self) }
  claim if is_ready and succeeds {
    @changes_only(old self, user, region) and @is_patched(old self, user, start, bytes)
  }

  claim if fails { @unsaved.item_count <= old @unsaved.item_count }
  claim @is_fair_touch(old self, user, region, if fails error { error } else { none })

  frame = @frame_to_write(user, region)
  @ram.write(frame, start, bytes)
}
