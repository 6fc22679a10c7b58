// The state that all connections share: who is watching which nodes, the lines that each operator
// has yet to be shown, and the permits for records.
import shared_state { Queue, SharedState, Table, Tx, Visitor }
import tasks
import ./budget
import ./closed_window { ClosedWindow }
import ./mask { Mask }
import ./permits { Permits }
import ./report { Post }

const max_operators = 256

const room_made = tasks.Notify.new()
const window_changed = tasks.Notify.new()

// The posts for one operator's next report, oldest first. Each operator has its own window, which
// opens at the first line from a node that it watches. So other nodes' chatter can't split a burst.
type Window {
  posts: Queue<Frozen<Post>> = Queue(),
  size: Size = 0,
  closes_at: MonotonicTime,
  is_full: Bool = false,
}

type Watch {
  nodes: Frozen<Set<Text>>,
  mask: Mask = :nothing,
  window: Window? = none,

  // What the operator has of the room for windows, besides its open one. That's for a closed window
  // until its report has been made, for text until it has been sent, or for a summary that's
  // waiting for memory.
  reserved_room: Size = 0,
}
  // An open window has some posts, and they're all from watched nodes.
  claim if @window is some(window) {
    window.posts.size() > 0 and every at: Int {
      match window.posts.get(at) {
        some(post) => 0 <= at < window.posts.size() and @nodes.has(post.node)
        none => not (0 <= at < window.posts.size())
      }
    }
  }

spec fn Watch.post_count(self) -> Int {
  if @window is some(window) { window.posts.size() } else { 0 }
}

spec fn Watch.post_at(self, at: Int) -> Frozen<Post>? {
  if @window is some(window) { window.posts.get(at) } else { none }
}

// The watch has the selection, the mask and the window that it had `before`.
spec fn Watch.is_unchanged(self, before: Watch) -> Bool {
  identical(@nodes, before.nodes) and @mask == before.mask and identical(@window, before.window)
}

// The watch is as it was `before`, with one more post at the end of its window.
spec fn Watch.has_added(self, before: Watch, post: Frozen<Post>) -> Bool {
  identical(@nodes, before.nodes)
    and @mask == before.mask
    and @post_count() == before.post_count() + 1
    and @post_at(before.post_count()) == post
    and every at in 0..before.post_count() { @post_at(at) == before.post_at(at) }
}

// The watch is as it was `before`, without the first `count` posts of its window.
spec fn Watch.has_dropped(self, before: Watch, count: Int) -> Bool {
  identical(@nodes, before.nodes)
    and @mask == before.mask
    and @post_count() == before.post_count() - count
    and every at in 0..@post_count() { @post_at(at) == before.post_at(count + at) }
}

// `closed` has the watch's selection, its mask and all of its posts, in order. It's none if there
// are none.
spec fn Watch.closes_as(self, closed: ClosedWindow?) -> Bool {
  window = closed else return @post_count() == 0
  identical(window.watched, @nodes)
    and window.mask == @mask
    and window.posts.size == @post_count()
    and every at, post in window.posts { @post_at(at) == post }
}

pub type OperatorId = distinct Int

pub type State {
  window_length: Duration,
  room_for_windows: Int,
  watches: Table<OperatorId, Watch> = Table(),
  joined: Int = 0,
  held: Table<Text, Int> = Table(),  // how many of a node's agents are waiting for room, if any are
  pub permits: Permits,
}
  // So a new operator never takes over another's watch.
  claim every id: OperatorId {
    if @watches.has(id) { Int(id) <= @joined }
  }

spec fn State.leaves_others(self, before: State, id: OperatorId) -> Bool {
  every other: OperatorId {
    other == id or identical(@watches.get(other), before.watches.get(other))
  }
}

pub shared port Hub = SharedState<State>

fn Watch.is_full(self) -> Bool { @window is some(window) and window.is_full }

fn Watch.window_memory(self) -> Size {
  if @window is some(window) { budget.window_memory(window.size, window.posts.size()) } else { 0 }
}

fn Watch.visit_tables(edit self, edit visitor: Visitor) {
  if edit @window is some(window) { window.posts.visit(edit visitor) }
}

fn State.visit_tables(edit self, edit visitor: Visitor) {
  @watches.visit_with_rows(edit visitor, Watch.visit_tables)
  @held.visit(edit visitor)
  @permits.visit_tables(edit visitor)
}

pub fn new(window_length: Duration, memory_limit: Int) -> SharedState<State> {
  state = State {
    window_length,
    room_for_windows: budget.room_for_windows(memory_limit),
    permits: Permits(memory_limit),
  }

  shared_state.new(state, State.visit_tables)
}

// Wakes an operator's task when its window may need a report.
pub fn signal_for(id: OperatorId) -> tasks.Notify { window_changed.derive(Int(id)) }

// Wakes the agents that are waiting for an operator's full window to close.
pub fn room_signal_for(id: OperatorId) -> tasks.Notify { room_made.derive(Int(id)) }

pub fn reserve_room(id: OperatorId, size: Size) {
  shared_state.change(Hub, (state, _) => state.reserve_room(id, size))
}

// Adds an operator who watches nothing yet. Returns none if there are too many.
pub fn State.join(edit self) -> OperatorId? {
  claim if result is some(id) {
    not (old @watches).has(id)
      and @watches.at(id).post_count() == 0
      and @leaves_others(old self, id)
  } else {
    identical(self, old self) and @watches.size() >= 256
  }

  if @watches.size() >= max_operators { return none }
  @joined += 1
  id = OperatorId(@joined)
  @watches.put(id, Watch { nodes: Frozen.of(Set()) })
  id
}

pub fn State.leave(edit self, edit tx: Tx, id: OperatorId) {
  claim not @watches.has(id) and @leaves_others(old self, id)
  claim not @permits.has(id)

  if @is_full(id) { tx.wake_all(room_signal_for(id)) }
  @watches.remove(id)
  @permits.end_record(id)
}

pub fn State.is_full(self, id: OperatorId) -> Bool { @watches.at(id).is_full() }

// One of the operators whose windows a node has to wait for, if there are any.
pub fn State.full_watcher_of(self, node: Str) -> OperatorId? {
  @watches.keys_where((_, watch) => watch.is_full() and watch.nodes.has(node)).first()
}

// The size at which a window is full. A post takes room for each of its operators, because each
// gets a text of its own, and may be slow to read it.
fn State.window_limit(self) -> Int {
  var room = @room_for_windows
  @watches.each((_, watch) => { room -= watch.window_memory() + watch.reserved_room })
  budget.window_limit(room)
}

// Notes that one of a node's agents has lines that are waiting for room, so the node isn't silent.
pub fn State.hold(edit self, node: Str) { @held.get_or_insert(node, 0) += 1 }

pub fn State.release(edit self, node: Str) {
  @held.at_to_edit(node) -= 1
  if @held.at(node) == 0 { @held.remove(node) }
}

pub fn State.held_nodes(self) -> Set<Text> {
  claim every node: Text { result.has(node) == @held.has(node) }

  nodes = @held.keys()
  prove every node: Text {
    if @held.has(node) { nodes.has(node) }
  }

  Set.of(nodes)
}

// Adds a post to the window of each operator who watches its node. It's never refused, so an agent
// has to wait until its node has no full watcher.
pub fn State.publish(edit self, edit tx: Tx, post: Frozen<Post>, now: MonotonicTime) {
  claim every id: OperatorId {
    if (old @watches).get(id) is some(before) and before.nodes.has(post.node) {
      @watches.get(id) is some(after) and after.has_added(before, post)
    } else {
      identical(@watches.get(id), (old @watches).get(id))
    }
  }

  watchers = @watchers_of(post.node)
  limit = @window_limit()

  // Measuring reads the whole post, so it's done once for each mask, and not for each watcher.
  var sizes = Map<Mask, Size>()
  for id in watchers {
    invariant @joined == old @joined
    invariant every other: OperatorId {
      if watchers.has(other) and not _rest.has(other) {
        (old @watches).get(other) is some(before)
          and @watches.get(other) is some(after)
          and after.has_added(before, post)
      } else {
        identical(@watches.get(other), (old @watches).get(other))
      }
    }

    edit watch = @watches.at_to_edit(id)
    was_open = watch.window is not none
    size = sizes.get_or_insert_by(watch.mask, () => budget.size_under(watch.mask, post))
    watch.add(post, size, limit, now, @window_length)
    if not was_open or watch.is_full() { tx.wake_all(signal_for(id)) }
  }
}

// It's a Set because a Table doesn't claim that it lists each key only once.
fn State.watchers_of(self, node: Str) -> Set<OperatorId> {
  claim every id: OperatorId {
    result.has(id) == (@watches.get(id) is some(watch) and watch.nodes.has(node))
  }

  ids = @watches.keys_where((_, watch) => watch.nodes.has(node))
  prove every id in ids { @watches.get(id) is some(watch) and watch.nodes.has(node) }
  prove every id: OperatorId {
    if @watches.get(id) is some(watch) and watch.nodes.has(node) { ids.has(id) }
  }

  Set.of(ids)
}

fn Watch.add(
  edit self,
  post: Frozen<Post>,
  size: Size,
  limit: Int,
  now: MonotonicTime,
  length: Duration,
) {
  proved require @nodes.has(post.node)
  claim @has_added(old self, post)

  if @window is none { @window = Window { closes_at: now + length } }
  edit window = @window else panic("the window is open")
  window.posts.push_back(post)
  window.size += size
  if window.size >= limit {
    window.is_full = true
    window.closes_at = min(window.closes_at, now)
  }
}

// When an operator's next report is due, or none if no window is open.
pub fn State.due_at(self, id: OperatorId) -> MonotonicTime? { @watches.at(id).window?.closes_at }

// What closing an operator's window would give now. The window stays open.
pub fn State.copy_window(self, id: OperatorId) -> ClosedWindow? {
  claim @watches.at(id).closes_as(result)
  claim if result is some(closed) {
    every node: Text { closed.held.has(node) == @held.has(node) }
  }

  watch = @watches.at(id)
  window = try watch.window
  posts = List.filled_by(window.posts.size(), at => copy (window.posts.get(at) else never))
  ClosedWindow(watch.nodes, watch.mask, posts, @held_nodes(), window.size, window.is_full)
}

// Closes an operator's window, if one is open.
pub fn State.close_window(edit self, edit tx: Tx, id: OperatorId) -> ClosedWindow? {
  claim (old @watches).at(id).closes_as(result) and @watches.at(id).post_count() == 0
  claim identical(@watches.at(id).nodes, (old @watches).at(id).nodes)
  claim @watches.at(id).mask == (old @watches).at(id).mask
  claim @leaves_others(old self, id)
  claim if result is some(closed) {
    every node: Text { closed.held.has(node) == (old @held).has(node) }
  }

  if @is_full(id) { tx.wake_all(room_signal_for(id)) }
  closed = @copy_window(id)
  @reserve_room(id, @watches.at(id).window_memory())
  @watches.at_to_edit(id).window = none
  closed
}

// Sets an operator's `reserved_room`, in place of what it had.
pub fn State.reserve_room(edit self, id: OperatorId, size: Size) {
  claim @watches.at(id).is_unchanged((old @watches).at(id)) and @leaves_others(old self, id)

  @watches.at_to_edit(id).reserved_room = size
}

// Closes the window that a copy with `count` posts was made of. Any that have come since then open
// the next one.
pub fn State.close_copied(edit self, edit tx: Tx, id: OperatorId, count: Size, now: MonotonicTime) {
  claim @watches.at(id).has_dropped((old @watches).at(id), count) and @leaves_others(old self, id)

  closed = @close_window(edit tx, id) else panic("the window is still open")
  limit = @window_limit()
  @watches.at_to_edit(id).refill(closed.posts[count..], limit, now, @window_length)
}

fn Watch.refill(
  edit self,
  posts: [Frozen<Post>],
  limit: Int,
  now: MonotonicTime,
  length: Duration,
) {
  proved require @post_count() == 0 and every post in posts { @nodes.has(post.node) }
  claim identical(@nodes, old @nodes) and @mask == old @mask
  claim @post_count() == posts.size and every at, post in posts { @post_at(at) == post }

  for done, post in posts {
    invariant @post_count() == done and every at in 0..done { @post_at(at) == posts[at] }

    @add(post, budget.size_under(@mask, post), limit, now, length)
  }
}

// Replaces an operator's selection. That closes its window, whose posts belong to the old one.
pub fn State.select(
  edit self,
  edit tx: Tx,
  id: OperatorId,
  nodes: Frozen<Set<Text>>,
) -> ClosedWindow? {
  claim (old @watches).at(id).closes_as(result) and @watches.at(id).post_count() == 0
  claim identical(@watches.at(id).nodes, nodes)
  claim @watches.at(id).mask == (old @watches).at(id).mask
  claim @leaves_others(old self, id)

  closed = @close_window(edit tx, id)
  @watches.at_to_edit(id).nodes = nodes
  closed
}

// Replaces an operator's mask. That closes its window, whose posts belong to the old one.
pub fn State.set_mask(edit self, edit tx: Tx, id: OperatorId, mask: Mask) -> ClosedWindow? {
  claim (old @watches).at(id).closes_as(result) and @watches.at(id).post_count() == 0
  claim identical(@watches.at(id).nodes, (old @watches).at(id).nodes)
  claim @watches.at(id).mask == mask
  claim @leaves_others(old self, id)

  closed = @close_window(edit tx, id)
  @watches.at_to_edit(id).mask = mask
  closed
}
