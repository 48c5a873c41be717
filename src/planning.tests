import random
import ./samples

// Runs several jobs at once, as the cores would, and finishes them in a random order.
fn plan_in_any_order(fabric: Fabric, available: LaneCount, pace: Pace, seed: Int) -> Plan {
  context = Context(fabric, available, pace)
  var agenda = Agenda(context), running = List<Job>(), rng = random.new(seed)
  loop {
    while running.size < jobs_at_once and agenda.next() is some(job) { running.push(job) }
    if running.is_empty() { return agenda.into_plan(context) }
    agenda.finish(context.run(running.swap_remove(rng.below(running.size))))
  }
}

type Amount = Size where it <= 300

test "the plan doesn't depend on the size of the jobs, or on which finish first" (
  seed: Int,
  channels_surveyed: Amount,
  switches_placed: Amount,
) {
  fabric = each(samples.damaged(seed), samples.dense(seed))
  available = each(1, 256)
  pace = Pace { channels_surveyed, switches_placed }
  expect plan_in_any_order(fabric, available, pace, seed) == plan(fabric, available)
}

test "nor does it when several banks are at work" {
  (fabric, available) = (samples.torus(14), each(bank_size + 1, 256))
  pace = Pace { channels_surveyed: 2000, switches_placed: 500 }
  expect plan_in_any_order(fabric, available, pace, each(1, 2)) == plan(fabric, available)
}
