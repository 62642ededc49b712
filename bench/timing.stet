// Learns within a limit on time and memory, for the programs in this folder.

import remap { Example }
import tasks
import unix { Process }

const most_memory = 200_000_000

pub type Miss = wrong_answer(List<Text>) | too_slow | too_much_memory

// Returns the mapping followed by each doubt, or else each gap's path and reason.
pub fn report(examples: [Example]) -> List<Text> {
  learned = remap.learn(examples) catch e {
    :unexplained(gaps) = e else panic("there are examples")
    return gaps.map(gap => "{gap.path} {gap.reason.name}")
  }

  ["{learned.mapping}"] + learned.doubts.map(doubt => "{doubt}")
}

pub fn check(name: Str, examples: [Example], limit: Duration, expected: [Text]) {
  found = timed_report(name, examples, limit)
  if found != expected { fail Miss.wrong_answer(found) }
}

pub fn timed_report(name: Str, examples: [Example], limit: Duration) -> List<Text> {
  timed(name, limit, () => report(examples))
}

// Leaves out the doubts, which can be slow to print.
pub fn timed_mapping(name: Str, examples: [Example], limit: Duration) -> Text {
  timed(name, limit, () => {
    learned = remap.learn(examples) catch e { return "{e}" }
    "{learned.mapping}"
  })
}

// Fails unless the work is done in time, and the program has stayed under 200 MB.
fn timed<T: Owned + Copy>(name: Str, limit: Duration, work: fn() -> T) -> T {
  start = Clock.monotonic()
  found = tasks.isolated(
    limits: tasks.Limits { cpu: :total(limit) },
    () => work(),
  ) catch tasks.StopReport(_) {
    Console.print("{name}: stopped after {limit}")
    fail Miss.too_slow
  }

  :ok(_, _, peak) = Process.resource_usage() else panic("a program can read its own usage")
  Console.print("{name}: {Clock.monotonic() - start}, {peak / 1_000_000} MB so far")
  if peak >= most_memory { fail Miss.too_much_memory }
  found
}
