// Draws calls and faults for a world to make. Nothing here says what they should do.
import hwpoison { Frame, Incident, Policy }
import random
import ../helpers { dies_at_once }
import ./prediction { Source, file_page_count }
import ./world { World, pages_left }

type Workload { world: World, rng: random.Rng }

fn Workload.new(seed: Int, frame_count: Size) -> Workload {
  Workload { world: World.new(frame_count), rng: random.new(seed) }
}

// Checks the kernel after each step, and reboots it if it has halted. Each task's signals are
// checked at the end.
fn Workload.run(edit self, step_count: Int, step: fn(edit Workload)) {
  for _ in 0..step_count {
    step(edit self)
    @world.check()
    @world.reboot()
  }

  for task in @world.model.running() { @world.take_signals(task) }
}

pub fn run_at_random(seed: Int, frame_count: Size) -> List<Incident> {
  var load = Workload.new(seed, frame_count)
  load.run(250, (edit it) => it.step())
  load.world.kernel.incidents
}

// Random damage seldom halts a machine, so this often destroys a frame of the kernel's own.
pub fn run_with_halts(seed: Int, frame_count: Size) -> List<Incident> {
  var load = Workload.new(seed, frame_count)
  load.run(250, (edit it) => {
    if it.rng.chance(0.96) {
      it.step()
    } else if it.world.model.held.last() is some(frame) {
      it.world.report_failure(frame)
    } else {
      it.world.hold_or_free()
    }
  })

  load.world.kernel.incidents
}

// Random damage is seldom in a write-back's way, so this has an ambush between every two steps.
// Returns the ambushes' records.
pub fn run_with_ambushes(seed: Int, frame_count: Size) -> List<Incident> {
  var load = Workload.new(seed, frame_count), incidents = List<Incident>()
  load.run(101, (edit it) => {
    incidents.extend(it.ambush())
    it.step()
  })

  incidents
}

// Destroys the oldest unsaved page in a copy of the world, and takes one step there. Returns that
// copy's new records.
fn Workload.ambush(self) -> List<Incident> {
  oldest = @world.model.unsaved.first() else return []
  var other = copy self
  other.world.fail_silently(@world.cached(oldest) else panic("it's in memory"))
  other.world.check()
  other.run(1, (edit it) => {
    target = it.any_frame()
    match it.rng.below(4) {
      0 => it.world.report_weakness(target)
      1 => it.world.report_failure(target)
      else => it.step()
    }
  })

  copy other.world.kernel.incidents[@world.kernel.incidents.size..]
}

// Random runs seldom have a write-back end a task that shares the page being written. So this fills
// memory with unsaved pages, destroys some, and has tasks write the pages that they were forked
// with.
pub fn run_with_crowded_forks(seed: Int, frame_count: Size) -> List<Incident> {
  var load = Workload.new(seed, frame_count)
  load.spawn()
  for _ in 0..2 { load.map(0) }
  page_count = 3 * file_page_count
  load.run(2 * frame_count, (edit it) => {
    task = it.rng.below(it.world.model.tasks.size)
    if it.world.model.tasks.size < 3 and it.rng.chance(0.3) {
      it.fork(task)
    } else {
      _ = it.world.write(task, it.rng.below(page_count), "x")
    }
  })

  for task in load.world.model.running() {
    if load.rng.chance(0.7) { load.world.set_policy(task, dies_at_once) }
  }

  for index in copy load.world.model.unsaved {
    frame = load.world.cached(index) else panic("it's in memory")
    if load.rng.chance(0.7) { load.world.fail_silently(frame) }
  }

  load.world.check()
  load.run(10, (edit it) => {
    task = it.rng.choice(it.world.model.running()) else return
    at = it.rng.below(page_count)
    if it.world.own_frame(task, at) is not none { _ = it.world.write(task, at, "y") }
  })

  load.world.kernel.incidents
}

// Makes any one call.
fn Workload.step(edit self) {
  running = @world.model.running()
  task = @rng.choice(running) else return @spawn()
  page_count = @world.model.tasks[task].pages.size
  frame = @any_frame()
  match @rng.below(100) {
    0..=1 => @spawn()
    2..=6 => if running.size < 6 { @fork(task) }
    7..=8 => @world.exit(task)
    9..=13 => if page_count < 10 { @map(task) } else { @world.unmap(task) }
    14 => @world.unmap(task)
    15..=17 => @world.sync(@world.model.files[@rng.below(@world.model.files.size)])
    18 => @world.spoil_disk(@rng.below(@world.model.blocks.size))
    19..=20 => @world.report_failure(frame)
    21..=22 => @world.fail_silently(frame)
    23..=24 => @world.report_weakness(frame)
    25 => @world.scrub()
    26 => @world.hold_or_free()
    27 => @world.take_signals(task)
    28 => @world.set_limit(if @rng.chance(0.5) { none } else { @rng.below(4) })
    else => if page_count > 0 { @access(task, @rng.below(page_count)) }
  }
}

fn Workload.access(edit self, task: Int, at: Int) {
  match @rng.below(10) {
    0..=3 => _ = @world.read(task, at)
    4..=6 => _ = @world.write(task, at, [@any_byte()])
    7 => @world.read_across(task, at)
    8 => @world.write_across(task, at, @rng.bytes(2 * pages_left(at) - 1))
    else => @world.restore(task, at, [@any_byte(), @any_byte()])
  }
}

fn Workload.spawn(edit self) { @map(@world.spawn(@any_policy())) }

fn Workload.fork(edit self, parent: Int) { @world.fork(parent, @any_policy()) }

fn Workload.map(edit self, task: Int) {
  source: Source = if not @rng.chance(0.6) {
    :zeros
  } else if @rng.chance(0.6) {
    :shared_file
  } else {
    :private_file
  }

  @world.map(task, source, @rng.below(@world.model.files.size))
}

fn Workload.any_policy(edit self) -> Policy {
  Policy {
    timing: if @rng.chance(0.5) { :immediate } else { :on_touch },
    catches_signal: @rng.chance(0.6),
  }
}

fn Workload.any_frame(edit self) -> Frame { Frame(u32(@rng.below(@world.model.frame_count))) }

fn Workload.any_byte(edit self) -> u8 { u8(@rng.below(256)) }
