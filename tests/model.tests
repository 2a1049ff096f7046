// Runs random workloads and faults against a plain model of what each task should see. In model/:
// - workload.tests draws the calls.
// - prediction.tests says what they should do.
// - world.tests makes each one, and checks its answer and the kernel's state.
// - records.tests checks the write-backs and the incidents that it brings about.
import hwpoison { Contents, Damage, Decision, Discovery }
import ./model/workload { run_at_random, run_with_ambushes, run_with_crowded_forks, run_with_halts }

test "the kernel agrees with the model on random runs" (seed: u32) {
  _ = run_at_random(seed, frame_count: 14)
}

test "the kernel agrees with the model with almost no memory, or with plenty" (seed: u32) {
  _ = run_at_random(seed, frame_count: each(1, 2, 3, 5, 40))
}

test "the model's random runs reach every decision, discovery and kind of damaged page" {
  set_time_limit(120s)
  var decisions = Set<Decision>(), pages = Set<(Contents, Damage)>(), discoveries = Set<Discovery>()
  for seed in 0..400 {
    for incident in run_at_random(seed, frame_count: 14) + run_at_random(seed, frame_count: 3) {
      decisions.add(incident.decision)
      pages.add((incident.contents, incident.damage))

      // Any task's touch will do.
      discoveries.add(if incident.discovery is :touch(_) { :touch(0) } else { incident.discovery })
    }
  }

  expect decisions == Set.of(Decision.all)
  expect pages.size == Contents.all.size * Damage.all.size
  expect discoveries
    == Set.of([Discovery.report, :scrub, :touch(0), :sync, :allocation, :release, :write_back])
}

test "the kernel agrees with the model when a write-back finds a destroyed frame" (seed: u32) {
  _ = run_with_ambushes(seed, frame_count: each(2, 3, 5, 9))
}

test "the model's ambushes reach a task's own page whose users are all ended in making room for it" {
  expect List.filled_by(200, seed => seed).any(seed => {
    run_with_ambushes(seed, frame_count: 3)
      .any(it => it.contents is :anonymous and it.decision is :retire)
  })
}

test "the kernel agrees with the model when room for a copy ends the page's other users" (
  seed: u32,
) {
  for offset in 0..20 {
    _ = run_with_crowded_forks(Int(seed) + offset, frame_count: 3 + offset % 4)
  }
}

test "the kernel agrees with the model through halts and reboots" (seed: u32) {
  _ = run_with_halts(seed, frame_count: each(2, 5, 14, 40))
}

test "the model's halts reach a second halt, and a later task that touches a page lost in one" {
  expect List.filled_by(20, seed => seed).any(seed => {
    halts = run_with_halts(seed, frame_count: 14).filter(it => it.decision is :halt)
    halts.size > 1 and halts.any(it => it.victims.any((_, harm) => harm is not :halted))
  })
}
