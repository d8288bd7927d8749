// Runs a benchmark's question in a new pool, and measures its time and memory.

import radicals { Pool, Problem }
import unix

pub type PoolKind = ordinary | simplifying

// Prints the verdict on a question with its time, and returns true if it was right.
pub fn timed(title: Str, kind: PoolKind, ask: fn(edit Pool) -> Bool fails Problem) -> Bool {
  var pool = Pool.new(simplifying: kind == :simplifying)
  start = Clock.monotonic()
  is_right = ask(edit pool)
  time = "{(Clock.monotonic() - start).micros().with_commas()} us"
  Console.print("{title.pad_end(34)}{verdict(is_right).pad_end(10)}{time.pad_start(14)}")
  is_right
}

// As `timed`, but the question is also wrong if the process has ever held this much memory.
pub fn capped(
  megabytes: Int,
  title: Str,
  kind: PoolKind,
  ask: fn(edit Pool) -> Bool fails Problem,
) -> Bool {
  var peak = 0
  is_right = timed(title, kind, (edit pool) => {
    is_allowed = ask(edit pool)
    peak = peak_megabytes(pool)
    is_allowed and peak < megabytes
  })

  if not is_right { Console.print("  the peak so far is {peak} MB") }
  is_right
}

pub fn verdict(is_right: Bool) -> Str {
  if is_right { "right" } else { "WRONG" }
}

// Unlike the clock's time, this doesn't count the turns of other programs.
pub fn cpu_micros() -> Int {
  :ok(user, system, _) = Process.resource_usage() else panic("a process can read its own usage")
  user + system
}

// Returns the most memory that this process has held, less 80 bytes for each of the pool's parts.
fn peak_megabytes(pool: Pool) -> Int {
  :ok(_, _, bytes) = Process.resource_usage() else panic("a process can read its own usage")
  (bytes - 80 * pool.size()) / 1_000_000
}
