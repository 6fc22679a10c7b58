// The state that all connections share: who is watching which nodes, and the lines that each
// operator has yet to be shown.
import shared_state { Queue, SharedState, Table, Tx, Visitor }
import tasks
import ./report { Post }

const max_operators = 256
const window_changed = tasks.Notify.new()

// One operator's selection, and the posts in its window, oldest first.
type Watch { nodes: Frozen<Set<Text>>, posts: Queue<Frozen<Post>> = Queue() }

pub type OperatorId = distinct Int

pub type State { watches: Table<OperatorId, Watch> = Table(), joined: Int = 0 }

pub shared port Hub = SharedState<State>

fn Watch.visit_tables(edit self, edit visitor: Visitor) { @posts.visit(edit visitor) }

fn State.visit_tables(edit self, edit visitor: Visitor) {
  @watches.visit_with_rows(edit visitor, Watch.visit_tables)
}

pub fn new() -> SharedState<State> { shared_state.new(State {}, State.visit_tables) }

// Wakes an operator's task when its window may need a report.
pub fn signal_for(id: OperatorId) -> tasks.Notify { window_changed.derive(Int(id)) }

// Adds an operator. Returns none if there are too many.
pub fn State.join(edit self, nodes: Frozen<Set<Text>>) -> OperatorId? {
  if @watches.size() >= max_operators { return none }
  @joined += 1
  id = OperatorId(@joined)
  @watches.put(id, Watch { nodes })
  id
}

pub fn State.leave(edit self, id: OperatorId) { @watches.remove(id) }

// Adds a post to the window of each operator who watches its node.
pub fn State.publish(edit self, edit tx: Tx, post: Frozen<Post>) {
  for id in @watches.keys_where((_, watch) => watch.nodes.has(post.node)) {
    edit watch = @watches.at_to_edit(id)
    if watch.posts.is_empty() { tx.wake_all(signal_for(id)) }
    watch.posts.push_back(post)
  }
}

pub fn State.has_posts(self, id: OperatorId) -> Bool { not @watches.at(id).posts.is_empty() }

// Empties an operator's window, and returns its posts in the order in which they arrived.
pub fn State.close_window(edit self, id: OperatorId) -> List<Frozen<Post>> {
  edit watch = @watches.at_to_edit(id)
  var posts = List<Frozen<Post>>()
  while watch.posts.pop_front() is some(post) { posts.push(post) }
  posts
}
