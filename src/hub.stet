// The state that all connections share: who is watching which nodes, and the lines that each
// operator has yet to be shown.
import shared_state { Queue, SharedState, Table, Tx, Visitor }
import tasks
import ./report { Post }

const max_operators = 256

// A window closes early at this size, and its nodes' agents wait until its operator has taken it.
// A line counts for more than its bytes, since it may need a label of its own.
const max_window_size = 64 << 20
const line_overhead = 64

// Wakes the agents that are waiting for a full window to close.
pub const room_made = tasks.Notify.new()
const window_changed = tasks.Notify.new()

// The posts for one operator's next report, oldest first. Each operator has its own window, which
// opens at the first line from a node that it watches. So other nodes' chatter can't split a burst.
type Window { posts: Queue<Frozen<Post>> = Queue(), size: Size = 0, closes_at: MonotonicTime }

type Watch { nodes: Frozen<Set<Text>>, window: Window? = none }

// All that a report is made from.
pub data ClosedWindow { watched: Frozen<Set<Text>>, posts: List<Frozen<Post>>, size: Size }

pub type OperatorId = distinct Int

pub type State {
  window_length: Duration,
  watches: Table<OperatorId, Watch> = Table(),
  joined: Int = 0,
}

pub shared port Hub = SharedState<State>

fn Watch.is_full(self) -> Bool { @window is some(window) and window.size >= max_window_size }

fn Watch.visit_tables(edit self, edit visitor: Visitor) {
  if edit @window is some(window) { window.posts.visit(edit visitor) }
}

fn State.visit_tables(edit self, edit visitor: Visitor) {
  @watches.visit_with_rows(edit visitor, Watch.visit_tables)
}

pub fn new(window_length: Duration) -> SharedState<State> {
  shared_state.new(State { window_length }, State.visit_tables)
}

// Wakes an operator's task when its window may need a report.
pub fn signal_for(id: OperatorId) -> tasks.Notify { window_changed.derive(Int(id)) }

// Adds an operator who watches nothing yet. Returns none if there are too many.
pub fn State.join(edit self) -> OperatorId? {
  if @watches.size() >= max_operators { return none }
  @joined += 1
  id = OperatorId(@joined)
  @watches.put(id, Watch { nodes: Frozen.of(Set()) })
  id
}

pub fn State.leave(edit self, edit tx: Tx, id: OperatorId) {
  if @is_full(id) { tx.wake_all(room_made) }
  @watches.remove(id)
}

pub fn State.is_full(self, id: OperatorId) -> Bool { @watches.at(id).is_full() }

pub fn State.has_room_for(self, node: Str) -> Bool {
  not @watches.any((_, watch) => watch.is_full() and watch.nodes.has(node))
}

// Adds a post to the window of each operator who watches its node. It's never refused, so an agent
// has to wait for `has_room_for` first.
pub fn State.publish(edit self, edit tx: Tx, post: Frozen<Post>, now: MonotonicTime) {
  size = post.lines.size + line_overhead * post.lines.count("\n")
  for id in @watches.keys_where((_, watch) => watch.nodes.has(post.node)) {
    edit watch = @watches.at_to_edit(id)
    if watch.window is none {
      watch.window = Window { closes_at: now + @window_length }
      tx.wake_all(signal_for(id))
    }

    edit window = watch.window else panic("the window is open")
    window.posts.push_back(post)
    window.size += size
    if window.size >= max_window_size {
      window.closes_at = min(window.closes_at, now)
      tx.wake_all(signal_for(id))
    }
  }
}

// When an operator's next report is due, or none if no window is open.
pub fn State.due_at(self, id: OperatorId) -> MonotonicTime? { @watches.at(id).window?.closes_at }

// Closes an operator's window, if one is open.
pub fn State.close_window(edit self, edit tx: Tx, id: OperatorId) -> ClosedWindow? {
  if @is_full(id) { tx.wake_all(room_made) }
  edit watch = @watches.at_to_edit(id)
  window = try watch.window.take()
  var posts = List<Frozen<Post>>()
  window.posts.each(post => posts.push(post))
  ClosedWindow { watched: watch.nodes, posts, size: window.size }
}

// Replaces an operator's selection. That closes its window, whose posts belong to the old one.
pub fn State.select(
  edit self,
  edit tx: Tx,
  id: OperatorId,
  nodes: Frozen<Set<Text>>,
) -> ClosedWindow? {
  closed = @close_window(edit tx, id)
  @watches.at_to_edit(id).nodes = nodes
  closed
}
