// Which frames are damaged is known in advance, but not when the kernel will come upon them. So the
// model follows the kernel's write-backs and records, and checks that each one was called for.
import hwpoison { Contents, FilePage, Frame, Incident, IncidentId, Kernel, Signal, TaskId }
import ../helpers { dies_at_once }
import ./prediction { Model }

pub fn catch_up(edit model: Model, kernel: Kernel) {
  model.follow_write_backs(kernel)
  model.follow_new_incidents(kernel)
}

// Works out who should have suffered for each incident that the model hasn't seen yet.
fn Model.follow_new_incidents(edit self, kernel: Kernel) {
  for incident in copy kernel.incidents[@victims.size..] {
    id = @victims.size
    frame = incident.frame
    @victims.push(Map())
    expect incident.id == IncidentId(id) and @damaged.has(frame)
    expect (incident.decision is :ignore) == @retired.has(frame)
    expect (incident.damage is :destroyed) == @destroyed.has(frame)
    @check_details(kernel, incident)
    if incident.decision is :watch {
      expect not @destroyed.has(frame) and not @cache.has(frame)
    } else {
      @retired.add(frame)
    }

    if incident.decision is :halt {
      expect @held.has(frame)
      for task in @running() {
        @victims[id][TaskId(task)] = :halted
        @tasks[task].status = :halted(incident.id)
      }
    }

    if incident.decision is :signal {
      expect @is_loss(frame)
      for user in @running_users(frame) {
        @victims[id][TaskId(user.task)] = :deferred
        if @tasks[user.task].policy.timing is :immediate {
          @signal(user.task, id)
          @tasks[user.task].signals.push(Signal { incident: incident.id, address: user.address })
        }
      }
    }
  }
}

// Each write-back takes the oldest unsaved page, and is only made for room or to meet the limit.
fn Model.follow_write_backs(edit self, kernel: Kernel) {
  var found = Deque<Frame>(), moving = List<FilePage>()
  for incident in kernel.incidents[@victims.size..] {
    if incident.discovery is :write_back {
      found.push_back(incident.frame)
    } else if incident.decision is :signal {
      @unsaved = @unsaved.filter(index => @blocks[index].data != :destroyed(incident.frame))
    } else if incident.file_page is some(page) {
      moving.push(page)
    }
  }

  // One page is enough to make room, except in a scrub, which may move several.
  var is_for_room = @is_making_room(), ended = Set<Int>()
  while @disk_writes < kernel.disk_writes() or not found.is_empty() {
    expect is_for_room or @is_over_limit()
    index = @unsaved.first_where(it => not is_for_room or not moving.has(@blocks[it].page))
      else panic("a page was written back to make room for itself")
    if @blocks[index].data is :destroyed(frame) {
      expect found.pop_front() == frame
      @unsaved.retain(it => it != index)
      ended.extend(
        @running_users(frame)
          .map(user => user.task)
          .filter(task => @tasks[task].policy == dies_at_once)
      )
      is_for_room = is_for_room and @still_needs_room(kernel, ended)
    } else {
      @save(index)
      expect (kernel.cached_frame(@blocks[index].page) is none) == is_for_room
      is_for_room = @cause is :scrub
    }
  }

  expect not @is_over_limit()
}

// Whether anyone has a use for a frame, once making room for it has ended these tasks.
fn Model.still_needs_room(self, kernel: Kernel, ended: Set<Int>) -> Bool {
  first = kernel.incidents[@victims.size]
  match @cause {
    :report if first.contents is :anonymous =>
      @running_users(first.frame).any(user => not ended.has(user.task))
    :touch(task) if first.contents is not :clean_file => {
      if ended.has(Int(task)) { return false }
      original = @overwritten else return true
      @running_users(original).count(user => not ended.has(user.task)) > 1
    }
    else => true
  }
}

// A record says how the damage was found, what the frame held, and how many mappings it had.
fn Model.check_details(self, kernel: Kernel, incident: Incident) {
  if incident.discovery is :allocation | :release {
    expect incident.contents == :unused and incident.file_page is none and incident.mappings == 0
    return
  }

  frame = incident.frame
  users = @running_users(frame)
  block = @cache.get(frame)
  expect incident.discovery == @cause.discovery() or incident.discovery is :write_back
  expect incident.file_page == block?.page
  staying = users.count(user => not @is_ended_for_room(kernel, user.task, incident))
  expect incident.mappings == if incident.decision is :watch { 0 } else { staying }

  contents: Contents = if block is some(it) {
    if it.is_backed { :clean_file } else if it.is_changed { :dirty_file } else { :unbacked_file }
  } else if @held.has(frame) {
    :kernel
  } else if not users.is_empty() {
    :anonymous
  } else if @retired.has(frame) {
    :retired
  } else {
    :unused
  }

  expect incident.contents == contents
  expect (incident.decision is :retire)
    == (contents is :unused or (contents is :anonymous and staying == 0))
}

// Whether a task was ended by one of the write-backs that made room for an incident's page.
fn Model.is_ended_for_room(self, kernel: Kernel, task: Int, incident: Incident) -> Bool {
  if incident.decision is :signal | :halt or not @is_making_room() { return false }
  :killed(id) = kernel.status(TaskId(task)) else return false
  kernel.incidents[Int(incident.id) + 1..=Int(id)].all(it => {
    it.discovery is :write_back | :allocation | :release
  })
}
