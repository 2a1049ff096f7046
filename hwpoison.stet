// A simulated kernel that recovers from failing memory. Make a `Kernel`, give it tasks and files,
// inject errors into its frames, and read what it did about each in `incidents`.
//
// A "frame" is a page of physical memory, and a "page" is what a task or a file keeps in one.

pub module

import sorted { SortedMap }
import ./core/chains { Chains, Link }
import ./core/frames { Frames }
import ./core/pages { Pages }
import ./core/policy
import ./core/ram { Ram }

// Finding a damaged page's users, and recovering.
part kernel/reverse_links, kernel/recovery, kernel/incidents, kernel/rebooting

// Tasks and their memory.
part kernel/tasks, kernel/mapping, kernel/regions, kernel/page_tables, kernel/host_memory
part kernel/access, kernel/faults, kernel/private_copies, kernel/restoring

// Frames and files.
part kernel/allocation, kernel/files, kernel/saving

// The terms that the public claims rest on. Neither these nor the proofs are compiled.
part rules/changes, rules/consistency, rules/data, rules/harm, rules/room

// Lemmas, and the terms that only private functions' claims and the steps of proofs use.
part proofs/access, proofs/recovery

pub type Frame = frames.Frame
pub type FrameCount = frames.FrameCount
pub type PageSize = pages.PageSize
pub type Damage = policy.Damage
pub type Contents = policy.Contents
pub type Decision = policy.Decision
pub type Policy = policy.Policy
pub type Timing = policy.Timing
pub type Harm = policy.Harm

pub type Kernel {
  ram: Ram,
  frames: Frames,
  owners: List<Owner>,  // For each frame, what it's used for.
  users: Chains<User>,  // For each frame, the reverse links to the page tables that point at it.
  evictable: Chains<FilePage>,  // A single chain, of the clean pages, oldest first.
  unsaved: Chains<FilePage>,  // The same, of the pages that are only in memory.
  unsaved_limit: Int? = none,
  saved_count: Int = 0,
  need: Need? = none,  // Who is waiting, while a page is being written back to make room.
  tasks: List<Task> = [],
  files: List<File> = [],
  pub readonly incidents: List<Incident> = [],
  pub readonly is_halted: Bool = false,
}
  // A new kernel's tables agree with each other, and every call keeps them so.
  claim every pub method {
    if (old self).is_valid() { @is_valid() }
  }

  // No call changes a byte, loses one or brings a lost one back, however it moves pages around.
  claim every pub method except [
    write,
    restore,
    fork,
    map_anonymous,
    map_file,
    unmap,
    create_file,
    inject_failure,
    inject_silent_failure,
    inject_disk_failure,
    reboot,
  ] {
    if (old self).is_valid() { @keeps_data(old self) }
  }

  // Those calls each claim what they do change. One that fails has changed no data, unless it's a
  // write that got partway, or a restore whose task was then ended.
  claim every pub method except [write, restore] {
    if fails and (old self).is_valid() { @keeps_data(old self) }
  }

  // A task is only ended if one of its own pages has lost its data, which a clean page never has.
  claim every pub method except [
    exit,
    inject_failure,
    inject_weakness,
    inject_disk_failure,
    scrub,
    reboot,
  ] {
    if (old self).is_valid() { @spares_the_whole(old self) }
  }

  // A task that catches its signal is never ended, and one that waits for a touch is ended only by
  // its own. The methods that are left out end a task on request, or make a touch and say whose,
  // apart from `reboot`, which changes no task's status.
  claim every method except [
    exit,
    end,
    inflict,
    read,
    read_into,
    write,
    read_piece,
    write_piece,
    frame_to_read,
    frame_to_write,
    signal_touch,
    reboot,
  ] { @heeds_policies(old self, toucher: none) }

  claim every method except [set_policy] { @keeps_policies(old self, but: none) }

  // The kernel is never given a destroyed frame, which would halt it later.
  claim every method except [inject_failure, inject_silent_failure] {
    if (old self).has_no_destroyed_kernel_frame() { @has_no_destroyed_kernel_frame() }
  }

  // A task that's killed or halted is among the victims of the incident that its status names.
  claim every method except [end] {
    if (old self).names_the_stopped() { @names_the_stopped() }
  }

  // No call leaves more unsaved pages than the limit allows, even if it fails.
  claim every pub method {
    if (old self).is_within_limit() { @is_within_limit() }
  }

  claim every method except [set_unsaved_limit] { @unsaved_limit == old @unsaved_limit }

  // Only a write, a restore or a disk failure makes a page unsaved.
  claim every method except [
    write,
    write_piece,
    frame_to_write,
    make_dirty,
    restore,
    restore_file_page,
    inject_disk_failure,
    set_unsaved,
  ] { @unsaved.item_count <= old @unsaved.item_count }

  // The count that the limit applies to is the real one, and the queues miss no page.
  claim every method except [set_block] {
    if (old self).queues_match() { @queues_match() }
  }

  // A call only fails for lack of memory if no frame is free, and none has a file's page.
  claim every pub method {
    if fails :out_of_memory and (old self).queues_match() { @is_full(but: none) }
  }

  // Nobody is left waiting for a frame between calls.
  claim every method { @need is none or @need == old @need }

  // A record never changes what it says was found, or how.
  claim every method { keeps_records(old @incidents, @incidents) }

  // Nothing brings a retired frame back.
  claim every method { stay_retired(old @frames, @frames) }

  // An address always means the same page.
  claim every method { @page_size() == old @page_size() }

  // A halt leaves no task running, and its record stays the last until the reboot.
  claim every pub method {
    if (old self).is_valid() and (old self).is_up_or_stopped() { @is_up_or_stopped() }
  }

  // A halted machine refuses every call that could change it, until it's rebooted.
  claim every pub method except [reboot] {
    if old @is_halted { fails :halted and identical(self, old self) }
  }

spec fn stay_retired(before: Frames, after: Frames) -> Bool {
  every frame: Frame {
    if before.is_retired(frame) { after.is_retired(frame) }
  }
}

type Owner = nobody | kernel | anonymous | file(FilePage)

pub type Error =
  // The task touched a lost page, or was ended for one that its call found.
  | data_lost(IncidentId)
  | disk_error  // The page isn't in memory, and its copy on disk is bad. No signal is sent.
  | out_of_memory
  | halted
  | not_halted
  | task_ended
  | no_such_task
  | no_such_file
  | no_such_page
  | no_such_frame
  | not_a_kernel_frame
  | not_lost
  | bad_address
  | bad_size

Error is Shown {
  fn text(self) -> Text {
    match self {
      :data_lost(id) => "the page was lost in incident #{id}"
      :disk_error => "the page can't be read from disk"
      :out_of_memory => "no frame is free, and no clean page can be evicted"
      :halted => "the machine has halted"
      :not_halted => "the machine hasn't halted"
      :task_ended => "the task has ended"
      :no_such_task => "there's no such task"
      :no_such_file => "there's no such file"
      :no_such_page => "the file has no such page"
      :no_such_frame => "there's no such frame"
      :not_a_kernel_frame => "the kernel isn't holding that frame"
      :not_lost => "that page isn't lost"
      :bad_address => "those addresses aren't mapped"
      :bad_size => "that size doesn't fit"
    }
  }
}

pub fn Kernel.new(frame_count: FrameCount, page_size: PageSize = 4096) -> Kernel {
  claim result.is_valid() and result.has_no_destroyed_kernel_frame() and result.names_the_stopped()
  claim result.queues_match() and result.unsaved_limit is none and result.need is none
  claim result.is_up_or_stopped()

  Kernel {
    ram: Ram.new(frame_count, page_size),
    frames: Frames.new(frame_count),
    owners: List.filled(frame_count, Owner.nobody),
    users: no_users(frame_count),
    evictable: Chains<FilePage>.new(1, FilePage { file: 0, index: 0 }),
    unsaved: Chains<FilePage>.new(1, FilePage { file: 0, index: 0 }),
  }
}

pub fn Kernel.page_size(self) -> PageSize { @ram.page_size() }

pub fn Kernel.total_frames(self) -> Size { @frames.total() }

// The frames that haven't been retired, whether they're free or in use.
pub fn Kernel.usable_frames(self) -> Size {
  claim result == range_list(0, @total_frames()).count(n => not @is_retired(Frame(u32(n))))

  @frames.usable
}

pub fn Kernel.free_frames(self) -> Size { @frames.free_count() }

pub fn Kernel.is_retired(self, frame: Frame) -> Bool { @frames.is_retired(frame) }

fn Kernel.check_up(self) {
  if @is_halted { fail Error.halted }
}
