// Page faults: finding the frame that a task's read or write of one page should use.
part of hwpoison

// What a task finds at one of its pages.
type View =
  | mapped(Mapping)
  | unwritten       // Anonymous memory that has no frame, and reads as zeros.
  | file(FilePage)  // A file's page that isn't in this page table, though it may be in the cache.
  | unreadable
  | lost(IncidentId)

fn Kernel.view(self, user: User, region: Region) -> View {
  claim if @can_touch(user, region) { @is_view(result, user, region) }

  match @tasks[Int(user.task)].pages.get(user.page) {
    some(:present(mapping)) => :mapped(mapping)
    some(:lost(id)) => :lost(id)
    none => {
      page = region.file_page(user.page) else return :unwritten
      match @block(page) {
        :on_disk | :clean(_, _) | :dirty(_, _) | :unbacked(_, _) => :file(page)
        :unreadable => :unreadable
        :lost(id) => :lost(id)
      }
    }
  }
}

// Returns what a task finds at a page, after recovering from any damage that its touch brings to
// light. So any frame that the view leads to can be read.
fn Kernel.touch(edit self, user: User, region: Region) -> View {
  claim if (old self).can_touch(user, region) {
    @preserves(old self)
      and (fails or (@can_touch(user, region) and @is_view(result, user, region)))
  }

  claim @is_fair_touch(old self, user, region, if fails error { error } else { none })
  claim if fails :data_lost(id) { @is_killed(user.task, id) }

  view = @view(user, region)
  frame = match view {
    :mapped(mapping) => mapping.frame
    :file(page) => @cached_frame(page) else return view
    :unwritten | :unreadable | :lost(_) => return view
  }

  if not @ram.is_broken(frame) { return view }
  id = @recover(frame, :touch(user.task))

  // Recovery only reaches page table entries, and a first touch has none yet.
  if view is :file(page) and @block(page) is :lost(_) { @queue_signal(user, id) }

  // A task that asked for an immediate signal may have been ended, for this page or for one that
  // was to make room for it.
  @check_survived(user.task)
  @view(user, region)
}

// Returns none for a page that reads as zeros.
fn Kernel.frame_to_read(edit self, user: User, region: Region) -> Frame? {
  spec is_ready = (old self).can_touch(user, region)

  claim if is_ready { @preserves(old self) }
  claim if is_ready and succeeds {
    @is_running(user.task) and match result {
      some(frame) => @has_copy_in(frame, old self, user)
      none => every offset: Int { (old self).task_byte(user, offset) == 0 }
    }
  }

  claim @is_fair_touch(old self, user, region, if fails error { error } else { none })

  match @touch(user, region) {
    :mapped(mapping) => mapping.frame
    :unwritten => none
    :file(page) => @map_cached(user, page)
    :unreadable => fail Error.disk_error
    :lost(id) => fail @signal_touch(user.task, id)
  }
}

fn Kernel.frame_to_write(edit self, user: User, region: Region) -> Frame {
  spec is_ready = (old self).can_touch(user, region)

  claim if is_ready and fails { @preserves(old self) }
  claim if is_ready and succeeds { @is_writable(result, old self, user, region) }
  claim if fails { @unsaved.item_count <= old @unsaved.item_count }
  claim @is_fair_touch(old self, user, region, if fails error { error } else { none })

  match @touch(user, region) {
    :mapped(mapping) => match @owners[Int(mapping.frame)] {
      :anonymous if @users.is_alone(mapping.link) => mapping.frame
      :anonymous => @copy_own_page(user, mapping)
      :file(page) if region.is_shared() => @make_dirty(page, mapping.frame)
      :file(page) => @copy_file_page(user, page)
      :nobody | :kernel => panic("no task maps such a frame")
    }
    :unwritten => @copy_zeros(user)
    :file(page) if region.is_shared() => @make_dirty(page, @map_cached(user, page))
    :file(page) => @copy_file_page(user, page)
    :unreadable => fail Error.disk_error
    :lost(id) => fail @signal_touch(user.task, id)
  }
}

fn Kernel.map_cached(edit self, user: User, page: FilePage) -> Frame {
  claim if (old self).is_valid()
      and (old self).is_running(user.task)
      and (old self).entry(user) is none
      and (old self).region_of(user) is some(region)
      and region.shown(user.page) == page {
    @preserves(old self) and (fails or (@cache_of(page) == result and @is_running(user.task)))
  }

  claim @is_fair_call(old self, user.task, if fails error { error } else { none })

  frame = @cache(user.task, page)
  @connect(user, frame)
  frame
}

fn Kernel.make_dirty(edit self, page: FilePage, frame: Frame) -> Frame {
  claim result == frame and @is_unsaved_in(page, frame)
  claim if (old self).is_valid() and (old self).cache_of(page) == frame {
    @is_valid() and @keeps_memory(old self, but: none) and @keeps_files(old self, but: page)
  }

  // Most writes find nothing to change.
  if @block(page) is :dirty(cached, _) and cached == frame { return frame }
  @set_unsaved(page, frame, is_changed: true)
  frame
}
