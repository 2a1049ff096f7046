// Bringing a halted machine back up.
part of hwpoison

// Starts a halted machine again, with its files and its history, and with nothing in memory. Pages
// that were unsaved are lost, in the incident that halted it.
pub fn Kernel.reboot(edit self) fails Error {
  if not @is_halted { fail Error.not_halted }

  // A halted machine records nothing more, so the last record is the halt's.
  halt = IncidentId(@incidents.size - 1)
  @drop_page_tables()
  for number in 0..@total_frames() {
    frame = Frame(u32(number))
    if @frames.is_in_use(frame) { @discard(frame, halt) }
  }

  @is_halted = false
}

// Drops every mapping at once, since there may be far more of them than frames and tasks.
fn Kernel.drop_page_tables(edit self) {
  for edit task in @tasks { task = Task { policy: task.policy, status: task.status } }
  @users = Chains<User>.new(@total_frames(), User { task: 0, page: 0 })
}

// Frees a frame without saving it. The disk's version of an unsaved page is older or bad, so that
// page is marked as lost, and isn't read in again.
fn Kernel.discard(edit self, frame: Frame, halt: IncidentId) {
  if @owners[Int(frame)] is :file(page) {
    @set_block(page, if @block(page) is :clean(_, _) { :on_disk } else { :lost(halt) })
  }

  @release(frame)
}
