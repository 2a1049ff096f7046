// A call's cost depends on what it's about, and not on what else the machine holds or once held.
// This times each job on a small kernel, and again on one that has each burden.
import hwpoison { FileId, Kernel, Policy, TaskId }
import /tests/helpers { frame_at }

const burden_size = 200_000
const rounds = 200

// A job that goes through its burden is hundreds of times slower, so this leaves room for noise.
const most_slowdown = 20

type Burden =
  | pages
  | regions
  | tasks
  | files
  | unsaved_pages
  | queued_signals
  | freed_pages
  | evicted_pages
  | freed_regions
  | ended_tasks
  | past_incidents

type Job =
  | spawn
  | fork
  | map
  | remap
  | access
  | sync
  | write_back
  | kernel_frame
  | reload
  | migrate
  | lose
  | trip

type Rig { kernel: Kernel, task: TaskId, file: FileId, code: Int, heap: Int, buffers: Deque<Int> }

fn main() -> u8 {
  var small = Rig.new(), is_passing = true
  usual = Job.all.map(job => small.time(job))
  for burden in Burden.all {
    var rig = Rig.new()
    rig.add(burden)
    for job in Job.all {
      // A fork copies these, so they're what it's about.
      if job is :fork and burden is :pages | :regions { continue }
      taken = rig.time(job)
      if taken > (usual[Int(job)] + 10us) * most_slowdown {
        Console.print("with {burden.name}, {job.name} takes {taken} and not {usual[Int(job)]}")
        is_passing = false
      }
    }
  }

  if is_passing { 0 } else { 1 }
}

fn Rig.new() -> Rig {
  var kernel = Kernel.new(2 * burden_size, page_size: 1)
  task = kernel.spawn(Policy { timing: :immediate, catches_signal: true })
  file = kernel.create_file("c")
  code = kernel.map_file(task, file, :shared)
  heap = kernel.map_anonymous(task, 1)
  kernel.write(task, heap, "h")
  buffers = Deque.of([kernel.map_anonymous(task, 1)])
  Rig { kernel, task, file, code, heap, buffers }
}

fn Rig.add(edit self, burden: Burden) {
  bytes = List.filled(burden_size, u8(1))
  match burden {
    :pages => @kernel.write(@task, @kernel.map_anonymous(@task, burden_size), bytes)
    :regions => for _ in 0..burden_size { @buffers.push_back(@kernel.map_anonymous(@task, 1)) }
    :tasks => for _ in 0..burden_size {
      other = @kernel.spawn()
      @kernel.write(other, @kernel.map_anonymous(other, 1), "o")
    }
    :files => {
      other = @kernel.spawn()
      for _ in 0..burden_size {
        @kernel.write(other, @kernel.map_file(other, @kernel.create_file("f"), :shared), "o")
      }
    }
    :unsaved_pages => {
      other = @kernel.spawn()
      @kernel.write(other, @kernel.map_file(other, @kernel.create_file(bytes), :shared), bytes)
    }
    :queued_signals => for _ in 0..burden_size {
      _ = @kernel.inject_failure(frame_at(@kernel, @task, @heap))
      @kernel.restore(@task, @heap, "h")
    }
    :freed_pages => {
      address = @kernel.map_anonymous(@task, burden_size)
      @kernel.write(@task, address, bytes)
      @kernel.unmap(@task, address)
    }
    :evicted_pages => {
      address = @kernel.map_file(@task, @kernel.create_file(bytes), :private)
      _ = @kernel.read(@task, address, burden_size)
      hog = @kernel.spawn()
      size = @kernel.free_frames() + burden_size
      @kernel.write(hog, @kernel.map_anonymous(hog, size), List.filled(size, u8(1)))
      @kernel.exit(hog)
    }
    :freed_regions => {
      addresses = List.filled_by(burden_size, _ => @kernel.map_anonymous(@task, 1))
      for address in reverse addresses { @kernel.unmap(@task, address) }
    }
    :ended_tasks => for _ in 0..burden_size { @run(:fork) }
    :past_incidents => for _ in 0..burden_size { @run(:lose) }
  }
}

// Takes the best of several tries, so that a busy host doesn't count.
fn Rig.time(edit self, job: Job) -> Duration {
  var best: Duration = 1h
  for _ in 0..7 {
    start = Clock.monotonic()
    for _ in 0..rounds { @run(job) }
    best = min(best, Clock.monotonic() - start)
  }

  best
}

// Each job leaves the task as it found it.
fn Rig.run(edit self, job: Job) {
  match job {
    :spawn => @kernel.exit(@kernel.spawn())
    :fork => @kernel.exit(@kernel.fork(@task))
    :map => @kernel.unmap(@task, @kernel.map_file(@task, @file, :private))
    :remap => {
      @kernel.unmap(@task, @buffers.pop_front() else panic("there's always a buffer"))
      @buffers.push_back(@kernel.map_anonymous(@task, 1))
    }
    :access => @kernel.write(@task, @heap, @kernel.read(@task, @code, 1))
    :sync => {
      @kernel.write(@task, @code, "c")
      @kernel.sync(@file)
    }
    :write_back => {
      @kernel.write(@task, @code, "c")
      writes = @kernel.disk_writes()
      @kernel.set_unsaved_limit(@kernel.unsaved_pages() - 1)
      if @kernel.disk_writes() != writes + 1 { panic("one page should have been written back") }
      @kernel.set_unsaved_limit(none)
      @kernel.sync(@file)
    }
    :kernel_frame => @kernel.free_kernel_frame(@kernel.allocate_kernel_frame())
    :reload => {
      _ = @kernel.read(@task, @code, 1)
      _ = @kernel.inject_failure(frame_at(@kernel, @task, @code))
    }
    :migrate => _ = @kernel.inject_weakness(frame_at(@kernel, @task, @heap))
    :lose => {
      _ = @kernel.inject_failure(frame_at(@kernel, @task, @heap))
      _ = @kernel.take_signals(@task)
      @kernel.restore(@task, @heap, "h")
    }
    :trip => {
      _ = @kernel.read(@task, @code, 1)
      @kernel.inject_silent_failure(frame_at(@kernel, @task, @code))
      _ = @kernel.read(@task, @code, 1)
    }
  }
}
