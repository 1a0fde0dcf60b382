// When a search from one end gives up. It does so at the first of these:
// - The next length needs more than `max_chains` heads.
// - Its work has run out, by `is_used_up`.
// - It has taken `max_time`, or a signal has come, which it notices at a `pause`.
import tasks

// The limits on chains and work keep a search from one end to about a second, with the same answer
// on any machine. The time limit is for a table that's so crowded that the work takes much longer.
pub data Effort {
  max_chains: Int = 1_000_000,
  max_work: Int = 100_000_000,
  max_time: Duration = 3s,
  // A search that has found nothing goes past `max_work` to finish the runs of this many pieces.
  min_length: Int = 0,
}

// The search has stopped partway through a length. It keeps the runs that it had found.
pub data GaveUp {}

// `tried_length` is the last length that the search finished.
pub fn Effort.is_used_up(self, work_done: Int, tried_length: Int, has_run: Bool) -> Bool {
  work_done > @max_work and (has_run or tried_length >= @min_length)
}

// A search pauses before each piece that it tries, and after this many heads or tails.
pub const lookups_per_pause = 1024

// The program only learns of a signal at a wait, and is killed if it doesn't stop soon after one.
pub fn pause() {
  if not tasks.yield_now() { fail GaveUp {} }
}

// A unit of work is about one comparison of two ends. These weights decide how far a search gets,
// so changing one can change its answers.
pub const work_per_tail = 1
const work_per_link = 10
const work_per_other_piece = 2
const work_per_slab = 30
const slab_pairs_per_unit = 10

// Checking a run counts and sorts its parts.
pub fn work_to_check(run_length: Int) -> Int { work_per_link * run_length }

// Surveying a piece compares it with every other, makes its slabs, and compares those with the
// slabs of its neighbors. The run's slabs so far, including its own, stand for the neighbors'.
pub fn work_to_survey(other_pieces: Int, own_slabs: Int, run_slabs: Int) -> Int {
  work_per_other_piece * other_pieces
    + own_slabs * (work_per_slab + run_slabs / slab_pairs_per_unit)
}
