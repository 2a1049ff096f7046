// The model, which predicts what each task should see. It never calls the kernel.
//
// It has no cache, sharing or reverse links. It keeps a separate value for each page of each task,
// and is told a frame's users by a world that asks the kernel about every one of those pages.
import hwpoison { Discovery, Error, FileId, FilePage, Frame, Harm, IncidentId, Policy, Signal }
import hwpoison { Status, TaskId }

pub const file_page_count = 4
pub const file_contents: List<Text> = ["a0b1c2d3", "e4f5g6h7"]

// A page is two bytes, and a write changes one, so that a partial write has something to keep.
pub type Data = good([u8; 2]) | destroyed(Frame) | unreadable

// `own` is none while the page shows a file's data, which is at `index` in the model's `blocks`.
pub data Page { address: Int, index: Int, own: Data?, is_shared: Bool }

pub data Task {
  policy: Policy,
  status: Status = :running,
  pages: List<Page> = [],
  signals: List<Signal> = [],
}

pub data Block { page: FilePage, data: Data, is_backed: Bool = true, is_changed: Bool = false }
pub data User { task: Int, address: Int }

// What the current step does that can come upon a damaged page that's in use.
pub type Cause = touch(TaskId) | report | scrub | sync | meeting_limit | other

// How a record would say that the step found damage, apart from by a write-back.
pub fn Cause.discovery(self) -> Discovery? {
  match self {
    :touch(task) => :touch(task)
    :report => :report
    :scrub => :scrub
    :sync => :sync
    :meeting_limit | :other => none
  }
}

pub data Model {
  frame_count: Size,
  files: List<FileId>,
  blocks: List<Block>,
  unsaved: List<Int> = [],  // Positions in `blocks`, oldest first.
  limit: Int? = none,
  disk_writes: Int = 0,
  tasks: List<Task> = [],
  held: List<Frame> = [],
  damaged: Set<Frame> = Set(),
  destroyed: Set<Frame> = Set(),
  retired: Set<Frame> = Set(),
  victims: List<Map<TaskId, Harm>> = [],
  cause: Cause = :other,
  overwritten: Frame? = none,  // The frame of the task's own page that the current step writes.

  // Where the kernel had put things before the current step, which is its own choice.
  users: Map<Frame, List<User>> = Map(),
  cache: Map<Frame, Block> = Map(),
  room: List<Frame> = [],  // The frames that are free, or have a clean page.
}

pub fn Model.new(frame_count: Size, files: [FileId]) -> Model {
  var blocks = List<Block>()
  for at, contents in file_contents {
    for index in 0..file_page_count {
      bytes = [contents[2 * index], contents[2 * index + 1]]
      blocks.push(Block { page: FilePage { file: files[at], index }, data: :good(bytes) })
    }
  }

  Model { frame_count, files, blocks }
}

pub fn Model.running(self) -> List<Int> {
  List.filled_by(@tasks.size, task => task).filter(task => @tasks[task].status is :running)
}

pub fn Model.running_users(self, frame: Frame) -> List<User> {
  (@users.get(frame) else []).filter(user => @tasks[user.task].status is :running)
}

pub fn Model.data(self, task: Int, at: Int) -> Data {
  page = @tasks[task].pages[at]
  page.own else @blocks[page.index].data
}

pub fn Model.is_known_lost(self, data: Data) -> Bool {
  match data {
    :good(_) => false
    :destroyed(frame) => @retired.has(frame)
    :unreadable => true
  }
}

pub fn Model.is_loss(self, frame: Frame) -> Bool {
  @blocks.any(block => block.data == :destroyed(frame)) or @running().any(task => {
    @tasks[task].pages.any(page => page.own == Data.destroyed(frame))
  })
}

pub fn Model.is_over_limit(self) -> Bool { @limit is some(limit) and @unsaved.size > limit }

// Whether the current step's write-backs are for room, and not to meet the limit.
pub fn Model.is_making_room(self) -> Bool {
  match @cause {
    :scrub => true
    :meeting_limit => false
    else => @room.all(frame => @damaged.has(frame))
  }
}

pub fn Model.store(edit self, task: Int, at: Int, bytes: [u8; 2]) {
  page = @tasks[task].pages[at]
  if page.is_shared {
    edit block = @blocks[page.index]
    block = Block { page: block.page, data: :good(bytes), is_backed: false, is_changed: true }
    _ = @unsaved.push_unique(page.index)
  } else {
    @tasks[task].pages[at].own = Data.good(bytes)
  }
}

// A page stays written if its task is ended in meeting the limit, but not in making room for it.
pub fn Model.has_stored(self, failure: Error?) -> Bool {
  failure is none or (failure is some(:data_lost(_)) and not @is_making_room())
}

pub fn Model.save(edit self, index: Int) {
  @blocks[index].is_backed = true
  @blocks[index].is_changed = false
  @unsaved.retain(it => it != index)
  @disk_writes += 1
}

pub fn Model.signal(edit self, task: Int, id: Int) {
  survives = @tasks[task].policy.catches_signal
  @victims[id][TaskId(task)] = if survives { Harm.warned } else { :ended }
  if not survives { @tasks[task].status = :killed(IncidentId(id)) }
}

pub type Source = zeros | shared_file | private_file

// Every region is as large as a file. One of zeros ignores `file`.
pub fn Model.map(edit self, task: Int, start: Int, source: Source, file: Int) {
  own: Data? = if source is :zeros { Data.good([0, 0]) } else { none }
  is_shared = source is :shared_file
  for at in 0..file_page_count {
    index = file * file_page_count + at
    @tasks[task].pages.push(Page { address: start + 2 * at, index, own, is_shared })
  }
}

pub fn Model.sync(edit self, file: FileId) {
  for index in copy @unsaved {
    if @blocks[index].page.file == file and @blocks[index].data is :good(_) { @save(index) }
  }
}

// The loss that a sync of a file should report.
pub fn Model.first_loss(self, file: FileId) -> Data? {
  @blocks.first_where(block => block.page.file == file and block.data is :destroyed(_))?.data
}

pub fn Model.spoil_disk(edit self, index: Int, cached: Frame?) {
  if @blocks[index].is_backed {
    match cached {
      none => @blocks[index].data = :unreadable
      some(frame) => {
        if @destroyed.has(frame) { @blocks[index].data = :destroyed(frame) }
        @unsaved.push(index)
        @cache[frame].is_backed = false
      }
    }
  }

  @blocks[index].is_backed = false
}

// Data is lost as soon as its only copy is destroyed, whether or not the kernel has noticed.
// `cached` has the blocks that are in the frame.
pub fn Model.destroy(edit self, frame: Frame, cached: [Int]) {
  @damaged.add(frame)
  @destroyed.add(frame)
  for index in cached {
    if not @blocks[index].is_backed { @blocks[index].data = :destroyed(frame) }
  }

  for user in copy (@users.get(frame) else []) {
    for edit page in @tasks[user.task].pages {
      if page.address == user.address and page.own is not none { page.own = Data.destroyed(frame) }
    }
  }
}

// What was only in memory goes with the frame whose loss halted the machine.
pub fn Model.reboot(edit self, halted_by: Frame) {
  for index in copy @unsaved { @blocks[index].data = :destroyed(halted_by) }
  @unsaved.clear()
  @held.clear()
}
