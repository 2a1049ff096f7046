// Tasks, what they map, and their page tables.
part of hwpoison

// No id is used twice, so a task's status can be read after it has ended.
pub type TaskId = distinct Int

pub type Status = running | exited | killed(IncidentId) | halted(IncidentId)

// Tells a task that the page at this address is lost, before the task has touched it.
pub data Signal { incident: IncidentId, address: Int }

// A task has an entry in `pages` only for a page that it has touched.
type Task {
  policy: Policy,
  status: Status = :running,
  layout: Layout = Layout {},
  pages: Map<Int, Entry> = Map(),
  signals: List<Signal> = [],
}

type Entry = present(Mapping) | lost(IncidentId)

// `link` is this entry's place among the frame's users.
type Mapping { frame: Frame, link: Link }

pub fn Kernel.spawn(edit self, policy: Policy = Policy {}) -> TaskId fails Error {
  @check_up()
  @tasks.push(Task { policy })
  TaskId(@tasks.size - 1)
}

// The child has its parent's policy and addresses. They share each page until one of them writes
// it.
pub fn Kernel.fork(edit self, parent: TaskId) -> TaskId fails Error {
  @check_running(parent)
  child = TaskId(@tasks.size)
  var copied = Task { ..@task(parent), signals: [] }
  for page, edit entry in copied.pages {
    if edit entry is :present(mapping) {
      mapping.link = @users.push(Int(mapping.frame), User { task: child, page })
    }
  }

  @tasks.push(copied)
  child
}

pub fn Kernel.exit(edit self, task: TaskId) fails Error {
  @check_running(task)
  @end(task, :exited)
}

pub fn Kernel.status(self, task: TaskId) -> Status fails Error {
  (@tasks.get(Int(task)) else fail Error.no_such_task).status
}

pub fn Kernel.set_policy(edit self, task: TaskId, policy: Policy) fails Error {
  @check_running(task)
  @task(task).policy = policy
}

// Returns the immediate signals that a task has caught since the last call, oldest first. A signal
// on a touch isn't among them, since it arrives as the access's `data_lost` failure.
pub fn Kernel.take_signals(edit self, task: TaskId) -> List<Signal> fails Error {
  @check_running(task)
  replace(edit @task(task).signals, [])
}

// Maps private memory that starts as zeros, and returns its address. A page takes no frame until
// it's written.
pub fn Kernel.map_anonymous(edit self, task: TaskId, page_count: Int) -> Int fails Error {
  @check_running(task)
  @add_region(task, page_count, :zeros)
}

// Removes the region that starts at this address.
pub fn Kernel.unmap(edit self, task: TaskId, address: Int) fails Error {
  @check_running(task)
  at = @task(task).layout.find(@page_of(address)) else fail Error.bad_address
  region = @task(task).layout.regions[at]
  if address != region.first_page * @page_size() { fail Error.bad_address }
  @task(task).layout.remove(at)

  // Either the region or the page table may be far larger than the other, so walk the smaller.
  if region.page_count <= @task(task).pages.size {
    for page in region.first_page..region.first_page + region.page_count {
      @disconnect(User { task, page })
    }
  } else {
    for page in @task(task).pages.keys() {
      if region.has(page) { @disconnect(User { task, page }) }
    }
  }
}

// Returns the frame that the task's page table has for this address, if it has one.
pub fn Kernel.frame_of(self, task: TaskId, address: Int) -> Frame? {
  :present(mapping) = try @tasks.get(Int(task))?.pages.get(@page_of(address)) else return none
  mapping.frame
}

fn Kernel.task(self, task: TaskId) -> edit Task { @tasks[Int(task)] }

fn Kernel.page_of(self, address: Int) -> Int { address.floor_div(@page_size()) }

fn Kernel.check_running(self, task: TaskId) {
  @check_up()
  if @status(task) is not :running { fail Error.task_ended }
}

fn Kernel.add_region(edit self, task: TaskId, page_count: Int, source: Source) -> Int {
  room = Int.max_value() / @page_size() - @task(task).layout.next_page
  if not 0 < page_count < room { fail Error.bad_size }
  @task(task).layout.add(page_count, source) * @page_size()
}

fn Kernel.end(edit self, task: TaskId, status: Status) {
  policy = @task(task).policy
  ended = replace(edit @task(task), Task { policy, status })
  for _, entry in ended.pages { @release_entry(entry) }
}

// Points a page table at a frame, and the frame back at the page table.
fn Kernel.connect(edit self, user: User, frame: Frame) {
  link = @users.push(Int(frame), user)
  @task(user.task).pages[user.page] = :present(Mapping { frame, link })
}

fn Kernel.disconnect(edit self, user: User) {
  if @task(user.task).pages.swap_remove(user.page) is some(entry) { @release_entry(entry) }
}

// Gives up what an entry held, once it's out of its page table. A file's page stays in the cache.
fn Kernel.release_entry(edit self, entry: Entry) {
  :present(mapping) = entry else return
  @users.remove(Int(mapping.frame), mapping.link)
  if @owners[Int(mapping.frame)] is :anonymous and @users.is_empty(Int(mapping.frame)) {
    @release(mapping.frame)
  }
}

// Follows a frame's reverse links, takes it out of each page table, and returns those users.
fn Kernel.unmap_users(edit self, frame: Frame) -> List<User> {
  var users = List<User>()
  while @users.pop(Int(frame)) is some(user) {
    @task(user.task).pages.swap_remove(user.page)
    users.push(user)
  }

  users
}
