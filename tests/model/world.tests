// Makes each call on a kernel and on the model, and checks that they agree.
import hwpoison { Error, FileId, Frame, Kernel, Policy, Signal, TaskId }
import ../helpers { counts }
import ./prediction { Data, Model, Source, Task, User, file_contents, file_page_count }
import ./records { catch_up }

pub data World { kernel: Kernel, model: Model }

pub fn World.new(frame_count: Size) -> World {
  var kernel = Kernel.new(frame_count, page_size: 2)
  files = file_contents.map(contents => kernel.create_file(contents))
  World { kernel, model: Model.new(frame_count, files) }
}

pub fn World.spawn(edit self, policy: Policy) -> Int {
  expect @kernel.spawn(policy) == TaskId(@model.tasks.size)
  @model.tasks.push(Task { policy })
  @model.tasks.size - 1
}

pub fn World.fork(edit self, parent: Int, policy: Policy) {
  child = @kernel.fork(TaskId(parent))
  @kernel.set_policy(child, policy)
  @model.tasks.push(Task { policy, pages: @model.tasks[parent].pages })
}

pub fn World.exit(edit self, task: Int) {
  @kernel.exit(TaskId(task))
  @model.tasks[task].status = :exited
}

pub fn World.set_policy(edit self, task: Int, policy: Policy) {
  @kernel.set_policy(TaskId(task), policy)
  @model.tasks[task].policy = policy
}

pub fn World.map(edit self, task: Int, source: Source, file: Int) {
  start = match source {
    :zeros => @kernel.map_anonymous(TaskId(task), file_page_count)
    :shared_file => @kernel.map_file(TaskId(task), @model.files[file], :shared)
    :private_file => @kernel.map_file(TaskId(task), @model.files[file], :private)
  }

  @model.map(task, start, source, file)
}

pub fn World.unmap(edit self, task: Int) {
  first = @model.tasks[task].pages.first() else return
  @kernel.unmap(TaskId(task), first.address)
  @model.tasks[task].pages.remove_range(0, file_page_count)
}

pub fn World.hold_or_free(edit self) {
  if @model.held.pop() is some(frame) { return @kernel.free_kernel_frame(frame) }
  frame = @kernel.allocate_kernel_frame() catch error { return @check_out_of_memory(error) }
  @model.held.push(frame)
}

pub fn World.scrub(edit self) {
  @model.cause = :scrub
  @kernel.scrub()
}

pub fn World.set_limit(edit self, limit: Int?) {
  @model.limit = limit
  @model.cause = :meeting_limit
  @kernel.set_unsaved_limit(limit)
}

// Reboots the machine if it has halted, and otherwise checks that it refuses to.
pub fn World.reboot(edit self) {
  if not @kernel.is_halted {
    expect @kernel.reboot() fails :not_halted
    return
  }

  halt = @kernel.incidents.last_where(it => it.decision is :halt) else panic("it has halted")
  var in_use = Set.of(@model.held)
  for number, task in @model.tasks {
    in_use.extend(task.pages.filter_map(page => @kernel.frame_of(TaskId(number), page.address)))
  }

  for index in 0..@model.blocks.size {
    if @cached(index) is some(frame) { in_use.add(frame) }
  }

  damaged = in_use.intersection(@model.damaged).difference(@model.retired).keys().sorted()

  @model.reboot(halt.frame)
  @kernel.reboot()

  records = @kernel.incidents[@model.victims.size..]
  expect records.map(it => it.frame) == damaged
  expect records.all(it => it.discovery is :release and it.decision is :retire)
  expect not @kernel.is_halted and @kernel.free_frames() == @kernel.usable_frames()
  @check()
  expect @model.running().is_empty() and @model.cache.is_empty()
}

// Reads one page. This and `write` return the access's failure, if it has one.
pub fn World.read(edit self, task: Int, at: Int) -> Error? {
  @model.cause = :touch(TaskId(task))
  var bytes = [u8('?'); 2]
  @kernel.read_into(TaskId(task), @model.tasks[task].pages[at].address, edit bytes) catch error {
    @check_refusal(task, at, error)
    return error
  }

  expect @model.data(task, at) == :good(bytes) and @kernel.status(TaskId(task)) == :running
  none
}

// Writes one or both of a page's bytes.
pub fn World.write(edit self, task: Int, at: Int, bytes: [u8]) -> Error? {
  @model.cause = :touch(TaskId(task))
  address = @model.tasks[task].pages[at].address
  @model.overwritten = @own_frame(task, at)
  failure = failure_of(() => @kernel.write(TaskId(task), address, bytes))

  // A task's own page is copied just if another task is left to use the original.
  if failure is none and @model.overwritten is some(frame) {
    is_shared = @model.running_users(frame).any(user => {
      user.task != task and @kernel.frame_of(TaskId(user.task), user.address) == frame
    })

    expect (@kernel.frame_of(TaskId(task), address) != frame) == is_shared
  }

  if @model.data(task, at) is :good(before) {
    if @model.has_stored(failure) {
      @model.store(task, at, [bytes[0], bytes.get(1) else before[1]])
    }
  } else {
    expect failure is not none
  }

  if failure is some(error) { @check_refusal(task, at, error) }
  expect failure is not none or @kernel.status(TaskId(task)) == :running
  failure
}

pub fn World.own_frame(self, task: Int, at: Int) -> Frame? {
  page = @model.tasks[task].pages[at]
  if page.own is none { none } else { @kernel.frame_of(TaskId(task), page.address) }
}

// Reads the rest of a region.
pub fn World.read_across(edit self, task: Int, from: Int) {
  var buffer = List.filled(2 * pages_left(from), u8('?')), expected = copy buffer
  @access_across(
    task,
    from,
    (edit kernel, address) => kernel.read_into(TaskId(task), address, edit buffer),
    (edit world, done) => {
      failure = world.read(task, from + done)
      if failure is none and world.model.data(task, from + done) is :good(bytes) {
        expected[2 * done..][..2].copy_from(bytes)
      }

      failure
    },
  )

  expect buffer == expected
}

// Writes the rest of a region. The bytes have to reach its last page.
pub fn World.write_across(edit self, task: Int, from: Int, bytes: [u8]) {
  @access_across(
    task,
    from,
    (edit kernel, address) => kernel.write(TaskId(task), address, bytes),
    (edit world, done) => world.write(task, from + done, bytes[2 * done..].first_items(2)),
  )
}

// An access to the rest of a region has to end just as making it a page at a time does.
fn World.access_across(
  edit self,
  task: Int,
  from: Int,
  at_once: fn(edit Kernel, Int) fails Error,
  one_page: fn(edit World, Int) -> Error?,
) {
  var twin = copy @kernel, failure: Error? = none
  twin_failure = failure_of(() => at_once(edit twin, @model.tasks[task].pages[from].address))
  for done in 0..pages_left(from) {
    failure = one_page(edit self, done)
    if failure is not none { break }
    @check()
  }

  expect twin_failure == failure
  @kernel = twin  // The run goes on with it, so any other difference shows too.
}

// How many pages there are from one of a task's pages to the end of its region.
pub fn pages_left(from: Int) -> Int { file_page_count - from % file_page_count }

fn failure_of(call: fn() fails Error) -> Error? {
  call() catch error { return error }
  none
}

pub fn World.restore(edit self, task: Int, at: Int, bytes: [u8; 2]) {
  is_known_lost = @model.is_known_lost(@model.data(task, at))
  failure =
    failure_of(() => @kernel.restore(TaskId(task), @model.tasks[task].pages[at].address, bytes))
  expect (failure == :not_lost) == not is_known_lost
  if @model.has_stored(failure) { @model.store(task, at, bytes) }
  if is_known_lost and failure is some(error) { @check_cut_short(task, error) }
  expect failure is not none or @kernel.status(TaskId(task)) == :running
}

pub fn World.sync(edit self, file: FileId) {
  @model.cause = :sync
  var reported: Data? = none
  @kernel.sync(file) catch error {
    :data_lost(id) = error else panic("a sync failed with: {error}")
    reported = Data.destroyed(@kernel.incidents[Int(id)].frame)
  }

  expect reported == @model.first_loss(file)
  @model.sync(file)
}

pub fn World.take_signals(edit self, task: Int) {
  caught = @kernel.take_signals(TaskId(task)).map(it => (Int(it.incident), it.address))
  expect caught.map(it => it.0).is_sorted()
  expect caught.sorted()
    == @model.tasks[task].signals.map(it => (Int(it.incident), it.address)).sorted()
  @model.tasks[task].signals.clear()
}

pub fn World.cached(self, index: Int) -> Frame? { @kernel.cached_frame(@model.blocks[index].page) }

pub fn World.spoil_disk(edit self, index: Int) {
  @model.spoil_disk(index, @cached(index))
  @model.cause = :meeting_limit
  @kernel.inject_disk_failure(@model.blocks[index].page)
}

fn World.destroy(edit self, frame: Frame) {
  indexes = List.filled_by(@model.blocks.size, index => index)
  @model.destroy(frame, indexes.filter(index => @cached(index) == frame))
}

pub fn World.fail_silently(edit self, frame: Frame) {
  @destroy(frame)
  @kernel.inject_silent_failure(frame)
}

pub fn World.report_failure(edit self, frame: Frame) {
  @model.cause = :report
  @destroy(frame)
  is_news = not @model.retired.has(frame)
  incident = @kernel.inject_failure(frame)
  expect incident.frame == frame and @kernel.is_retired(frame)
  if incident.decision is :drop { @check_no_room() }
  expect (incident.decision is :halt) == @model.held.has(frame)
  expect (incident.decision is :signal) == (is_news and @model.is_loss(frame))
}

pub fn World.report_weakness(edit self, frame: Frame) {
  @model.cause = :report
  @model.damaged.add(frame)
  incident = @kernel.inject_weakness(frame)
  if incident.decision is :watch | :drop | :save and not @model.held.has(frame) { @check_no_room() }
  if incident.decision is :save {
    @model.save(
      @model.blocks.find_where(it => it.page == incident.file_page)
        else panic("it's no file's page")
    )
  }
}

fn World.check_refusal(edit self, task: Int, at: Int, error: Error) {
  match @model.data(task, at) {
    :good(_) => @check_cut_short(task, error)
    :unreadable => expect error == :disk_error
    :destroyed(frame) => {
      :data_lost(id) = error else panic("a lost page failed with: {error}")
      expect @kernel.incident(id) is some(incident) and incident.frame == frame
      is_finder = Int(id) >= @model.victims.size
      catch_up(edit @model, @kernel)
      @model.signal(task, Int(id))

      // Whoever finds a loss has an immediate signal for that page, whatever it had touched before.
      if is_finder and @model.tasks[task].policy.timing is :immediate {
        signal = Signal { incident: id, address: @model.tasks[task].pages[at].address }
        _ = @model.tasks[task].signals.push_unique(signal)
      }
    }
  }
}

// A call that touches no lost page only fails for lack of room, or if a write-back ends its task.
fn World.check_cut_short(edit self, task: Int, error: Error) {
  catch_up(edit @model, @kernel)
  if @model.tasks[task].status is :killed(id) {
    expect error == :data_lost(id) and @kernel.incidents[Int(id)].discovery == :write_back
  } else {
    @check_out_of_memory(error)
  }
}

fn World.check_out_of_memory(self, error: Error) {
  expect error == :out_of_memory
  @check_no_room()
}

fn World.check_no_room(self) {
  expect @kernel.free_frames() == 0
  for index in 0..@model.blocks.size { expect @cached(index) is none }
}

pub fn World.check(edit self) {
  @check_records()
  if not @kernel.is_halted { @check_frames() }
  @model.cause = :other
  @model.overwritten = none
}

fn World.check_records(edit self) {
  catch_up(edit @model, @kernel)
  for id, victims in @model.victims { expect @kernel.incidents[id].victims == victims }
  for number, task in @model.tasks { expect @kernel.status(TaskId(number)) == task.status }
  expect @kernel.usable_frames() == @model.frame_count - @model.retired.size
  expect counts(@kernel) == (@model.unsaved.size, @model.disk_writes)
  for file in @model.files {
    lost =
      @model.blocks.filter(block => block.page.file == file and @model.is_known_lost(block.data))
    expect @kernel.lost_pages(file) == lost.map(block => block.page.index)
  }
}

// Each frame is free, in use or retired, and only one of those.
fn World.check_frames(edit self) {
  @model.users.clear()
  for task in @model.running() {
    for page in @model.tasks[task].pages {
      frame = @kernel.frame_of(TaskId(task), page.address) else continue
      @model.users.get_or_insert(frame, []).push(User { task, address: page.address })
    }
  }

  @model.cache.clear()
  for index in 0..@model.blocks.size {
    if @cached(index) is some(frame) { @model.cache[frame] = @model.blocks[index] }
  }

  in_use = Set.of(@model.users.keys() + @model.cache.keys() + @model.held)
  expect not in_use.has_any(@model.retired)
  expect in_use.size + @kernel.free_frames() + @model.retired.size == @model.frame_count
  @model.room = List.filled_by(@model.frame_count, number => Frame(u32(number))).filter(frame => {
    not in_use.has(frame) or @model.cache.get(frame)?.is_backed == true
  })
}
