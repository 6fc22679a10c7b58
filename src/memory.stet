// Waits until there's memory to make an operator's report or summary. The connection then has that
// memory until its next send.
import tasks
import server/listener
import ./closed_window { ClosedWindow }
import ./hub { OperatorId }
import ./refusal { Refusal }

// How long a report or a summary keeps asking for memory.
const max_wait = 30s

// After this long without memory, a window is reported in parts, and a summary has room made.
const patience = 2s

// What has yet to be reported of a closed window. It's all one part unless memory is short.
pub type Parts {
  unreported: List<ClosedWindow>,  // with the next one last
  split_at: MonotonicTime,
}

pub fn Parts.new(take window: ClosedWindow) -> Parts {
  Parts { unreported: [window], split_at: Clock.monotonic() + patience }
}

// Returns the next part once there's memory for its report, or none if there are no more.
pub fn Parts.wait_for_next(edit self, edit connection: listener.Connection) -> ClosedWindow? {
  loop {
    part = try @unreported.pop()
    deadline = if part.can_split() { @split_at } else { Clock.monotonic() + max_wait }
    if gets_memory(edit connection, part.report_memory(), deadline) { return part }
    if not part.can_split() { fail listener.EndReason.full }
    (first, second) = part.halves()
    @unreported.append([second, first])
  }
}

// What it takes to keep the parts that are left.
pub fn Parts.memory(self) -> Size { @unreported.sum(part => part.memory()) }

// A summary can't be made in parts. So if it has to wait, it takes what it needs from the room for
// windows, which keeps them small until it has its turn.
pub fn wait_for_summary(edit connection: listener.Connection, id: OperatorId, size: Size) {
  start = Clock.monotonic()
  if gets_memory(edit connection, size, start + patience) { return }
  hub.reserve_room(id, size)
  has_memory = gets_memory(edit connection, size, start + max_wait)
  hub.reserve_room(id, 0)
  if not has_memory { fail Refusal.no_memory }
}

// This keeps asking, and never stands in the listener's line. There it would hold up the reports
// behind it, which may have the very memory that it needs.
fn gets_memory(edit connection: listener.Connection, size: Size, deadline: MonotonicTime) -> Bool {
  loop {
    tasks.limit_waits(0s, () => connection.reserve_memory(size)) catch :full | :idle {
      if Clock.monotonic() < deadline and tasks.sleep(10ms) is :woke { continue }
      return false
    }

    return true
  }
}
