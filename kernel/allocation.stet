// Handing out frames and taking them back.
part of hwpoison

// Who is waiting for a frame.
type Need =
  | kernel
  | access(TaskId)
  | own_copy(TaskId, Link)  // A write to a task's own page, which it shares with other tasks.
  | move(Frame)             // Recovery, for the page in this damaged frame.

// How asking for a frame ends.
type Room =
  | given(Frame)
  | full      // No frame is free, and no page can be evicted or written back.
  | unneeded  // A write-back found a loss, and ended tasks, so the frame would have no use.

// Takes a frame for the kernel's own use. It can't be moved, and losing it halts the machine.
pub fn Kernel.allocate_kernel_frame(edit self) -> Frame fails Error {
  claim if succeeds { not @is_retired(result) and @ram.is_sound(result) }
  claim if succeeds and (old self).is_valid() {
    @owner(result) is :kernel and (old self).owner(result) is not :kernel
  }

  @check_up()
  match @allocate(:kernel, :kernel) {
    :given(frame) => frame
    :full => fail Error.out_of_memory
    :unneeded => panic("no write-back ends the kernel")
  }
}

pub fn Kernel.free_kernel_frame(edit self, frame: Frame) fails Error {
  @check_frame(frame)
  if @owners[Int(frame)] is not :kernel { fail Error.not_a_kernel_frame }
  @release(frame)
}

// Returns a frame for a task's access, or fails as that access should.
fn Kernel.allocate_for(edit self, task: TaskId, owner: Owner) -> Frame {
  claim @is_fair_call(old self, task, if fails error { error } else { none })
  claim if fails and (old self).is_consistent() { @has_made_room(old self, but: none) }
  claim if succeeds and (old self).is_consistent() {
    @has_made_room(old self, but: result) and @owner(result) == owner and @is_vacant(result)
  }

  claim if fails :out_of_memory and (old self).queues_match() { @is_full(but: none) }
  claim if (old self).is_running(task) and not fails :data_lost(_) { @is_running(task) }

  match @allocate(owner, :access(task)) {
    :given(frame) => frame
    :full => fail Error.out_of_memory
    :unneeded => fail @fatal_loss(task)
  }
}

// Finds a frame, writing pages back to make room for as long as it's needed.
fn Kernel.allocate(edit self, owner: Owner, need: Need) -> Room {
  claim if result is :given(frame) {
    not (old self).is_retired(frame) and not @is_retired(frame) and @ram.is_sound(frame)
  }

  claim @only_write_backs_harm(old self)
  claim if (old self).is_consistent() { @has_made_room(old self, but: result.frame()) }
  claim if (old self).is_consistent() and result is :given(frame) {
    @owner(frame) == owner and @is_vacant(frame) and (old self).owner(frame) is not :kernel
  }

  claim if result is :full and (old self).queues_match() { @is_full(but: need.moving()) }
  claim if result is :unneeded { @has_lapsed(need) } else { @keeps_waiting(old self, need) }

  // It never takes the page that's being moved, though a task's own may be freed.
  claim if (old self).is_consistent() and need is :move(frame) {
    every contents: Contents {
      if (old self).is_leaving(frame, contents) {
        if result is :unneeded { contents is :anonymous } else { result != :given(frame) }
      }
    }
  }

  loop {
    invariant stay_retired(old @frames, @frames) and @only_write_backs_harm(old self)
    invariant @keeps_waiting(old self, need)
    invariant if (old self).is_consistent() { @has_made_room(old self, but: none) }
    invariant if (old self).is_consistent() {
      every frame: Frame {
        (old self).owner(frame) is not :kernel or @owner(frame) is :kernel
      }
    }

    if @take_frame(owner) is some(frame) { return :given(frame) }
    page = @oldest_unsaved(but: need.moving()) else return :full
    @write_back_for(need, page)
    if not @is_still_needed(need) { return :unneeded }
  }
}

fn Kernel.is_still_needed(self, need: Need) -> Bool {
  match need {
    :kernel => true
    :access(task) => @tasks[Int(task)].status is :running
    :own_copy(task, link) => @tasks[Int(task)].status is :running and not @users.is_alone(link)
    :move(frame) => @owners[Int(frame)] is not :nobody
  }
}

// The frame that making room has to leave to its recovery, if there is one. Its page isn't written
// back, and if it's freed, it gets no second record.
fn Need.moving(self) -> Frame? {
  if self is :move(frame) { frame } else { none }
}

// The tasks that a write-back ends may free any frame, so `release` has to know of the need.
fn Kernel.write_back_for(edit self, need: Need, page: FilePage) {
  require @cached_frame(page) != need.moving()
  claim @only_write_backs_harm(old self)
  claim if (old self).is_consistent() {
    @has_made_room(old self, but: none)
      and @keeps_owners(old self, but: (old self).cache_of(page))
      and every other: FilePage {
        other == page or @block_of(other) == (old self).block_of(other)
      }
  }

  @need = need
  @write_back(page, :write_back)
  @need = none
}

fn Kernel.oldest_unsaved(self, but: Frame?) -> FilePage? {
  claim if result is none and @queues_match() {
    every page: FilePage {
      @is_backed(page) or @cache_of(page) is none or @cache_of(page) == but
    }
  }

  oldest = try @unsaved.first(0)
  if @cached_frame(oldest) == but { @unsaved.second(0) } else { oldest }
}

// Returns a sound frame, which still holds whatever its last owner left in it. On the way it may
// evict clean pages and retire damaged frames, but it never harms a task.
fn Kernel.take_frame(edit self, owner: Owner) -> Frame? {
  claim if result is some(frame) {
    not (old self).is_retired(frame) and not @is_retired(frame) and @ram.is_sound(frame)
  }

  claim nobody_ended(old @tasks, @tasks)
  claim if (old self).is_consistent() {
    @is_consistent() and @has_only_evicted(old self, but: result)
  }

  claim if (old self).is_consistent() and result is some(frame) {
    @owner(frame) == owner and @is_vacant(frame)
  }

  claim if (old self).is_consistent() { @keeps_data(old self) }
  claim if result is none and (old self).queues_match() {
    (every frame: Frame { not @frames.is_free(frame) })
      and every page: FilePage { @block_of(page) is not some(:clean(_, _)) }
  }

  loop {
    invariant if (old self).is_consistent() {
      @is_consistent() and @has_only_evicted(old self, but: none)
    }

    match @frames.allocate() {
      some(frame) if @ram.health_of(frame) is :sound => {
        @owners[Int(frame)] = owner
        return frame
      }
      some(frame) => @retire_unused(frame, :allocation)
      none => @evict(try @evictable.first(0))
    }
  }
}

fn Kernel.evict(edit self, page: FilePage) {
  claim if (old self).is_consistent() {
    @is_consistent() and @has_only_evicted(old self, but: none)
  }

  :clean(frame, _) = @block(page) else panic("only clean pages are in the eviction queue")
  _ = @unmap_users(frame)
  @set_block(page, :on_disk)
  @release(frame)
}

fn Kernel.release(edit self, frame: Frame) {
  require @users.is_empty(Int(frame))

  @owners[Int(frame)] = :nobody
  if @ram.health_of(frame) is :sound {
    @frames.release(frame)
  } else if frame != @need?.moving() {
    @retire_unused(frame, :release)
  }
}

fn Kernel.retire_unused(edit self, frame: Frame, discovery: Discovery) {
  _ = @record(frame, :unused, discovery)
  @retire(frame)
}

fn Kernel.retire(edit self, frame: Frame) {
  require @users.is_empty(Int(frame))
  claim if (old self).is_consistent() and (old self).is_uncached(frame) {
    @is_consistent() and @keeps_data(old self) and @has_no_new_stray(old self, but: none)
  }

  claim @owner(frame) is :nobody

  @owners[Int(frame)] = :nobody
  @frames.retire(frame)
}
