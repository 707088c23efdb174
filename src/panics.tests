// For the tests of checks that only a bug can fail.
import runtime
import sim
import tasks

// Returns the message that `work` panics with, or none if it doesn't.
pub fn message_of(work: concurrent fn()) -> Text? {
  sim.allow_panics(1)
  tasks.isolated(work) catch _ { return runtime.last_stop()?.message }
  none
}
