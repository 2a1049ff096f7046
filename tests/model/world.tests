// Makes each call on a kernel and on a model of it, and checks that they agree.
//
// The model has no cache, sharing or reverse links. It keeps a separate value for each page of each
// task, and finds a frame's users the slow way, by asking about every one of those pages.
import hwpoison { Error, FileId, FilePage, Frame, Harm, Incident, Kernel, Policy, Sharing }
import hwpoison { Contents, Discovery, IncidentId, Signal, Status, TaskId }
import ../helpers { counts, dies_at_once }

pub const file_page_count = 4
const file_contents: List<Text> = ["a0b1c2d3", "e4f5g6h7"]

// A page is two bytes, and a write changes one, so that a partial write has something to keep.
pub type Data = good([u8; 2]) | destroyed(Frame) | unreadable

// `own` is none while the page shows a file's data, which is at `index` in the world's `blocks`.
pub data Page { address: Int, index: Int, own: Data?, is_shared: Bool }

pub data Task {
  policy: Policy,
  status: Status = :running,
  pages: List<Page> = [],
  signals: List<Signal> = [],
}

pub data Block { page: FilePage, data: Data, is_backed: Bool = true, is_changed: Bool = false }
pub data User { task: Int, address: Int }

// What the current step does that can come upon a damaged page that's in use.
pub type Cause = touch(TaskId) | report | scrub | sync | meeting_limit | other

// How a record would say that the step found damage, apart from by a write-back.
fn Cause.discovery(self) -> Discovery? {
  match self {
    :touch(task) => :touch(task)
    :report => :report
    :scrub => :scrub
    :sync => :sync
    :meeting_limit | :other => none
  }
}

pub data World {
  kernel: Kernel,
  frame_count: Size,
  files: List<FileId>,
  blocks: List<Block>,
  unsaved: List<Int> = [],  // Positions in `blocks`, oldest first.
  limit: Int? = none,
  disk_writes: Int = 0,
  tasks: List<Task> = [],
  held: List<Frame> = [],
  damaged: Set<Frame> = Set(),
  destroyed: Set<Frame> = Set(),
  retired: Set<Frame> = Set(),
  victims: List<Map<TaskId, Harm>> = [],
  cause: Cause = :other,
  overwritten: Frame? = none,  // The frame of the task's own page that the current step writes.

  // These are as they were before the current step.
  users: Map<Frame, List<User>> = Map(),
  cache: Map<Frame, Block> = Map(),
  room: List<Frame> = [],  // The frames that are free, or have a clean page.
}

pub fn World.new(frame_count: Size) -> World {
  var kernel = Kernel.new(frame_count, page_size: 2)
  var files = List<FileId>(), blocks = List<Block>()
  for contents in file_contents {
    file = kernel.create_file(contents)
    files.push(file)
    for index in 0..file_page_count {
      bytes = [contents[2 * index], contents[2 * index + 1]]
      blocks.push(Block { page: FilePage { file, index }, data: :good(bytes) })
    }
  }

  World { kernel, frame_count, files, blocks }
}

pub fn World.running(self) -> List<Int> {
  List.filled_by(@tasks.size, task => task).filter(task => @tasks[task].status is :running)
}

pub fn World.spawn(edit self, policy: Policy) -> Int {
  expect @kernel.spawn(policy) == TaskId(@tasks.size)
  @tasks.push(Task { policy })
  @tasks.size - 1
}

pub fn World.fork(edit self, parent: Int, policy: Policy) {
  child = @kernel.fork(TaskId(parent))
  @kernel.set_policy(child, policy)
  @tasks.push(Task { policy, pages: @tasks[parent].pages })
}

pub fn World.exit(edit self, task: Int) {
  @kernel.exit(TaskId(task))
  @tasks[task].status = :exited
}

pub fn World.set_policy(edit self, task: Int, policy: Policy) {
  @kernel.set_policy(TaskId(task), policy)
  @tasks[task].policy = policy
}

pub type Source = zeros | shared_file | private_file

// Every region is as large as a file. One of zeros ignores `file`.
pub fn World.map(edit self, task: Int, source: Source, file: Int) {
  is_file = source is not :zeros
  is_shared = source is :shared_file
  start = if is_file {
    @kernel.map_file(TaskId(task), @files[file], if is_shared { Sharing.shared } else { :private })
  } else {
    @kernel.map_anonymous(TaskId(task), file_page_count)
  }

  own: Data? = if is_file { none } else { Data.good([0, 0]) }
  for at in 0..file_page_count {
    index = file * file_page_count + at
    @tasks[task].pages.push(Page { address: start + 2 * at, index, own, is_shared })
  }
}

pub fn World.unmap(edit self, task: Int) {
  first = @tasks[task].pages.first() else return
  @kernel.unmap(TaskId(task), first.address)
  @tasks[task].pages.remove_range(0, file_page_count)
}

pub fn World.hold_or_free(edit self) {
  if @held.pop() is some(frame) { return @kernel.free_kernel_frame(frame) }
  frame = @kernel.allocate_kernel_frame() catch error { return @check_out_of_memory(error) }
  @held.push(frame)
}

pub fn World.scrub(edit self) {
  @cause = :scrub
  @kernel.scrub()
}

pub fn World.set_limit(edit self, limit: Int?) {
  @limit = limit
  @cause = :meeting_limit
  @kernel.set_unsaved_limit(limit)
}

// Reboots the machine if it has halted, and otherwise checks that it refuses to.
pub fn World.reboot(edit self) {
  if not @kernel.is_halted {
    expect @kernel.reboot() fails :not_halted
    return
  }

  halt = @kernel.incidents.last_where(it => it.decision is :halt) else panic("it has halted")
  var in_use = Set.of(@held)
  for number, task in @tasks {
    in_use.extend(task.pages.filter_map(page => @kernel.frame_of(TaskId(number), page.address)))
  }

  for index in 0..@blocks.size {
    if @cached(index) is some(frame) { in_use.add(frame) }
  }

  damaged = in_use.intersection(@damaged).difference(@retired).keys().sorted()

  // What was only in memory goes with the frame whose loss halted the machine.
  for index in copy @unsaved { @blocks[index].data = :destroyed(halt.frame) }
  @unsaved.clear()
  @held.clear()
  @kernel.reboot()

  records = @kernel.incidents[@victims.size..]
  expect records.map(it => it.frame) == damaged
  expect records.all(it => it.discovery is :release and it.decision is :retire)
  expect not @kernel.is_halted and @kernel.free_frames() == @kernel.usable_frames()
  @check()
  expect @running().is_empty() and @cache.is_empty()
}

fn World.data(self, task: Int, at: Int) -> Data {
  page = @tasks[task].pages[at]
  page.own else @blocks[page.index].data
}

fn World.store(edit self, task: Int, at: Int, bytes: [u8; 2]) {
  page = @tasks[task].pages[at]
  if page.is_shared {
    edit block = @blocks[page.index]
    block = Block { page: block.page, data: :good(bytes), is_backed: false, is_changed: true }
    _ = @unsaved.push_unique(page.index)
  } else {
    @tasks[task].pages[at].own = Data.good(bytes)
  }
}

// Reads one page. This and `write` return the access's failure, if it has one.
pub fn World.read(edit self, task: Int, at: Int) -> Error? {
  @cause = :touch(TaskId(task))
  var bytes = [u8('?'); 2]
  @kernel.read_into(TaskId(task), @tasks[task].pages[at].address, edit bytes) catch error {
    @check_refusal(task, at, error)
    return error
  }

  expect @data(task, at) == :good(bytes) and @kernel.status(TaskId(task)) == :running
  none
}

// Writes one or both of a page's bytes.
pub fn World.write(edit self, task: Int, at: Int, bytes: [u8]) -> Error? {
  @cause = :touch(TaskId(task))
  address = @tasks[task].pages[at].address
  @overwritten = @own_frame(task, at)
  failure = failure_of(() => @kernel.write(TaskId(task), address, bytes))

  // A task's own page is copied just if another task is left to use the original.
  if failure is none and @overwritten is some(frame) {
    is_shared = @running_users(frame).any(user => {
      user.task != task and @kernel.frame_of(TaskId(user.task), user.address) == frame
    })

    expect (@kernel.frame_of(TaskId(task), address) != frame) == is_shared
  }

  if @data(task, at) is :good(before) {
    if @has_stored(failure) { @store(task, at, [bytes[0], bytes.get(1) else before[1]]) }
  } else {
    expect failure is not none
  }

  if failure is some(error) { @check_refusal(task, at, error) }
  expect failure is not none or @kernel.status(TaskId(task)) == :running
  failure
}

pub fn World.own_frame(self, task: Int, at: Int) -> Frame? {
  page = @tasks[task].pages[at]
  if page.own is none { none } else { @kernel.frame_of(TaskId(task), page.address) }
}

// A page stays written if its task is ended in meeting the limit, but not in making room for it.
fn World.has_stored(self, failure: Error?) -> Bool {
  failure is none or (failure is some(:data_lost(_)) and not @is_making_room())
}

// Reads the rest of a region.
pub fn World.read_across(edit self, task: Int, from: Int) {
  var buffer = List.filled(2 * pages_left(from), u8('?')), expected = copy buffer
  @access_across(
    task,
    from,
    (edit kernel, address) => kernel.read_into(TaskId(task), address, edit buffer),
    (edit world, done) => {
      failure = world.read(task, from + done)
      if failure is none and world.data(task, from + done) is :good(bytes) {
        expected[2 * done..][..2].copy_from(bytes)
      }

      failure
    },
  )

  expect buffer == expected
}

// Writes the rest of a region. The bytes have to reach its last page.
pub fn World.write_across(edit self, task: Int, from: Int, bytes: [u8]) {
  @access_across(
    task,
    from,
    (edit kernel, address) => kernel.write(TaskId(task), address, bytes),
    (edit world, done) => world.write(task, from + done, bytes[2 * done..].first_items(2)),
  )
}

// An access to the rest of a region has to end just as making it a page at a time does.
fn World.access_across(
  edit self,
  task: Int,
  from: Int,
  at_once: fn(edit Kernel, Int) fails Error,
  one_page: fn(edit World, Int) -> Error?,
) {
  var twin = copy @kernel, failure: Error? = none
  twin_failure = failure_of(() => at_once(edit twin, @tasks[task].pages[from].address))
  for done in 0..pages_left(from) {
    failure = one_page(edit self, done)
    if failure is not none { break }
    @check()
  }

  expect twin_failure == failure
  @kernel = twin  // The run goes on with it, so any other difference shows too.
}

// How many pages there are from one of a task's pages to the end of its region.
pub fn pages_left(from: Int) -> Int { file_page_count - from % file_page_count }

fn failure_of(call: fn() fails Error) -> Error? {
  call() catch error { return error }
  none
}

fn World.is_known_lost(self, data: Data) -> Bool {
  match data {
    :good(_) => false
    :destroyed(frame) => @retired.has(frame)
    :unreadable => true
  }
}

pub fn World.restore(edit self, task: Int, at: Int, bytes: [u8; 2]) {
  is_known_lost = @is_known_lost(@data(task, at))
  failure = failure_of(() => @kernel.restore(TaskId(task), @tasks[task].pages[at].address, bytes))
  expect (failure == :not_lost) == not is_known_lost
  if @has_stored(failure) { @store(task, at, bytes) }
  if is_known_lost and failure is some(error) { @check_cut_short(task, error) }
  expect failure is not none or @kernel.status(TaskId(task)) == :running
}

pub fn World.sync(edit self, file: FileId) {
  @cause = :sync
  var reported: Data? = none
  @kernel.sync(file) catch error {
    :data_lost(id) = error else panic("a sync failed with: {error}")
    reported = Data.destroyed(@kernel.incidents[Int(id)].frame)
  }

  first_loss = @blocks.first_where(block => block.page.file == file and block.data is :destroyed(_))
  expect reported == first_loss?.data
  for index in copy @unsaved {
    if @blocks[index].page.file == file and @blocks[index].data is :good(_) { @save(index) }
  }
}

fn World.save(edit self, index: Int) {
  @blocks[index].is_backed = true
  @blocks[index].is_changed = false
  @unsaved.retain(it => it != index)
  @disk_writes += 1
}

pub fn World.take_signals(edit self, task: Int) {
  caught = @kernel.take_signals(TaskId(task)).map(it => (Int(it.incident), it.address))
  expect caught.map(it => it.0).is_sorted()
  expect caught.sorted() == @tasks[task].signals.map(it => (Int(it.incident), it.address)).sorted()
  @tasks[task].signals.clear()
}

pub fn World.cached(self, index: Int) -> Frame? { @kernel.cached_frame(@blocks[index].page) }

pub fn World.spoil_disk(edit self, index: Int) {
  if @blocks[index].is_backed {
    match @cached(index) {
      none => @blocks[index].data = :unreadable
      some(frame) => {
        if @destroyed.has(frame) { @blocks[index].data = :destroyed(frame) }
        @unsaved.push(index)
        @cache[frame].is_backed = false
      }
    }
  }

  @blocks[index].is_backed = false
  @cause = :meeting_limit
  @kernel.inject_disk_failure(@blocks[index].page)
}

// Data is lost as soon as its only copy is destroyed, whether or not the kernel has noticed.
fn World.destroy(edit self, frame: Frame) {
  @damaged.add(frame)
  @destroyed.add(frame)
  for index in 0..@blocks.size {
    if @cached(index) == frame and not @blocks[index].is_backed {
      @blocks[index].data = :destroyed(frame)
    }
  }

  for user in copy (@users.get(frame) else []) {
    for edit page in @tasks[user.task].pages {
      if page.address == user.address and page.own is not none { page.own = Data.destroyed(frame) }
    }
  }
}

pub fn World.fail_silently(edit self, frame: Frame) {
  @destroy(frame)
  @kernel.inject_silent_failure(frame)
}

pub fn World.report_failure(edit self, frame: Frame) {
  @cause = :report
  @destroy(frame)
  is_news = not @retired.has(frame)
  incident = @kernel.inject_failure(frame)
  expect incident.frame == frame and @kernel.is_retired(frame)
  if incident.decision is :drop { @check_no_room() }
  expect (incident.decision is :halt) == @held.has(frame)
  expect (incident.decision is :signal) == (is_news and @is_loss(frame))
}

pub fn World.report_weakness(edit self, frame: Frame) {
  @cause = :report
  @damaged.add(frame)
  incident = @kernel.inject_weakness(frame)
  if incident.decision is :watch | :drop | :save and not @held.has(frame) { @check_no_room() }
  if incident.decision is :save {
    @save(@blocks.find_where(it => it.page == incident.file_page) else panic("it's no file's page"))
  }
}

fn World.is_loss(self, frame: Frame) -> Bool {
  @blocks.any(block => block.data == :destroyed(frame)) or @running().any(task => {
    @tasks[task].pages.any(page => page.own == Data.destroyed(frame))
  })
}

fn World.check_refusal(edit self, task: Int, at: Int, error: Error) {
  match @data(task, at) {
    :good(_) => @check_cut_short(task, error)
    :unreadable => expect error == :disk_error
    :destroyed(frame) => {
      :data_lost(id) = error else panic("a lost page failed with: {error}")
      expect @kernel.incident(id) is some(incident) and incident.frame == frame
      is_finder = Int(id) >= @victims.size
      @follow_new_incidents()
      @signal(task, Int(id))

      // Whoever finds a loss has an immediate signal for that page, whatever it had touched before.
      if is_finder and @tasks[task].policy.timing is :immediate {
        signal = Signal { incident: id, address: @tasks[task].pages[at].address }
        _ = @tasks[task].signals.push_unique(signal)
      }
    }
  }
}

// A call that touches no lost page only fails for lack of room, or if a write-back ends its task.
fn World.check_cut_short(edit self, task: Int, error: Error) {
  @follow_new_incidents()
  if @tasks[task].status is :killed(id) {
    expect error == :data_lost(id) and @kernel.incidents[Int(id)].discovery == :write_back
  } else {
    @check_out_of_memory(error)
  }
}

fn World.check_out_of_memory(self, error: Error) {
  expect error == :out_of_memory
  @check_no_room()
}

fn World.check_no_room(self) {
  expect @kernel.free_frames() == 0
  for index in 0..@blocks.size { expect @cached(index) is none }
}

fn World.signal(edit self, task: Int, id: Int) {
  survives = @tasks[task].policy.catches_signal
  @victims[id][TaskId(task)] = if survives { Harm.warned } else { :ended }
  if not survives { @tasks[task].status = :killed(IncidentId(id)) }
}

// Each write-back takes the oldest unsaved page, and is only made for room or to meet the limit.
fn World.follow_write_backs(edit self) {
  var found = Deque<Frame>(), moving = List<FilePage>()
  for incident in @kernel.incidents[@victims.size..] {
    if incident.discovery is :write_back {
      found.push_back(incident.frame)
    } else if incident.decision is :signal {
      @unsaved = @unsaved.filter(index => @blocks[index].data != :destroyed(incident.frame))
    } else if incident.file_page is some(page) {
      moving.push(page)
    }
  }

  // One page is enough to make room, except in a scrub, which may move several.
  var is_for_room = @is_making_room(), ended = Set<Int>()
  while @disk_writes < @kernel.disk_writes() or not found.is_empty() {
    expect is_for_room or @is_over_limit()
    index = @unsaved.first_where(it => not is_for_room or not moving.has(@blocks[it].page))
      else panic("a page was written back to make room for itself")
    if @blocks[index].data is :destroyed(frame) {
      expect found.pop_front() == frame
      @unsaved.retain(it => it != index)
      ended.extend(
        @running_users(frame)
          .map(user => user.task)
          .filter(task => @tasks[task].policy == dies_at_once)
      )
      is_for_room = is_for_room and @still_needs_room(ended)
    } else {
      @save(index)
      expect (@cached(index) is none) == is_for_room
      is_for_room = @cause is :scrub
    }
  }

  expect not @is_over_limit()
}

// Whether the current step's write-backs are for room, and not to meet the limit.
fn World.is_making_room(self) -> Bool {
  match @cause {
    :scrub => true
    :meeting_limit => false
    else => @room.all(frame => @damaged.has(frame))
  }
}

// Whether anyone has a use for a frame, once making room for it has ended these tasks.
fn World.still_needs_room(self, ended: Set<Int>) -> Bool {
  first = @kernel.incidents[@victims.size]
  match @cause {
    :report if first.contents is :anonymous =>
      @running_users(first.frame).any(user => not ended.has(user.task))
    :touch(task) if first.contents is not :clean_file => {
      if ended.has(Int(task)) { return false }
      original = @overwritten else return true
      @running_users(original).count(user => not ended.has(user.task)) > 1
    }
    else => true
  }
}

fn World.is_over_limit(self) -> Bool { @limit is some(limit) and @unsaved.size > limit }

// Works out who should have suffered for each incident that the model hasn't seen yet.
fn World.follow_new_incidents(edit self) {
  @follow_write_backs()
  for incident in copy @kernel.incidents[@victims.size..] {
    id = @victims.size
    frame = incident.frame
    @victims.push(Map())
    expect incident.id == IncidentId(id) and @damaged.has(frame)
    expect (incident.decision is :ignore) == @retired.has(frame)
    expect (incident.damage is :destroyed) == @destroyed.has(frame)
    @check_details(incident)
    if incident.decision is :watch {
      expect not @destroyed.has(frame) and not @cache.has(frame)
    } else {
      @retired.add(frame)
    }

    if incident.decision is :halt {
      expect @held.has(frame)
      for task in @running() {
        @victims[id][TaskId(task)] = :halted
        @tasks[task].status = :halted(incident.id)
      }
    }

    if incident.decision is :signal {
      expect @is_loss(frame)
      for user in @running_users(frame) {
        @victims[id][TaskId(user.task)] = :deferred
        if @tasks[user.task].policy.timing is :immediate {
          @signal(user.task, id)
          @tasks[user.task].signals.push(Signal { incident: incident.id, address: user.address })
        }
      }
    }
  }
}

// A record says how the damage was found, what the frame held, and how many mappings it had.
fn World.check_details(self, incident: Incident) {
  if incident.discovery is :allocation | :release {
    expect incident.contents == :unused and incident.file_page is none and incident.mappings == 0
    return
  }

  frame = incident.frame
  users = @running_users(frame)
  block = @cache.get(frame)
  expect incident.discovery == @cause.discovery() or incident.discovery is :write_back
  expect incident.file_page == block?.page
  staying = users.count(user => not @is_ended_for_room(user.task, incident))
  expect incident.mappings == if incident.decision is :watch { 0 } else { staying }

  contents: Contents = if block is some(it) {
    if it.is_backed { :clean_file } else if it.is_changed { :dirty_file } else { :unbacked_file }
  } else if @held.has(frame) {
    :kernel
  } else if not users.is_empty() {
    :anonymous
  } else if @retired.has(frame) {
    :retired
  } else {
    :unused
  }

  expect incident.contents == contents
  expect (incident.decision is :retire)
    == (contents is :unused or (contents is :anonymous and staying == 0))
}

// Whether a task was ended by one of the write-backs that made room for an incident's page.
fn World.is_ended_for_room(self, task: Int, incident: Incident) -> Bool {
  if incident.decision is :signal | :halt or not @is_making_room() { return false }
  :killed(id) = @kernel.status(TaskId(task)) else return false
  @kernel.incidents[Int(incident.id) + 1..=Int(id)].all(it => {
    it.discovery is :write_back | :allocation | :release
  })
}

fn World.running_users(self, frame: Frame) -> List<User> {
  (@users.get(frame) else []).filter(user => @tasks[user.task].status is :running)
}

pub fn World.check(edit self) {
  @check_records()
  if not @kernel.is_halted { @check_frames() }
  @cause = :other
  @overwritten = none
}

fn World.check_records(edit self) {
  @follow_new_incidents()
  for id, victims in @victims { expect @kernel.incidents[id].victims == victims }
  for number, task in @tasks { expect @kernel.status(TaskId(number)) == task.status }
  expect @kernel.usable_frames() == @frame_count - @retired.size
  expect counts(@kernel) == (@unsaved.size, @disk_writes)
  for file in @files {
    lost = @blocks.filter(block => block.page.file == file and @is_known_lost(block.data))
    expect @kernel.lost_pages(file) == lost.map(block => block.page.index)
  }
}

// Each frame is free, in use or retired, and only one of those.
fn World.check_frames(edit self) {
  @users.clear()
  for task in @running() {
    for page in @tasks[task].pages {
      frame = @kernel.frame_of(TaskId(task), page.address) else continue
      @users.get_or_insert(frame, []).push(User { task, address: page.address })
    }
  }

  @cache.clear()
  for index in 0..@blocks.size {
    if @cached(index) is some(frame) { @cache[frame] = @blocks[index] }
  }

  in_use = Set.of(@users.keys() + @cache.keys() + @held)
  expect not in_use.has_any(@retired)
  expect in_use.size + @kernel.free_frames() + @retired.size == @frame_count
  @room = List.filled_by(@frame_count, number => Frame(u32(number))).filter(frame => {
    not in_use.has(frame) or @cache.get(frame)?.is_backed == true
  })
}
