// All that a report is made from. The hub hands it over to an operator's task, so it isn't shared.
import ./budget
import ./mask { Mask }
import ./report { Post, render }

pub type ClosedWindow {
  pub readonly watched: Frozen<Set<Text>>,
  pub readonly mask: Mask,  // the one that has yet to be applied to the posts
  pub readonly posts: List<Frozen<Post>>,
  pub readonly held: Set<Text>,  // the nodes whose lines were waiting for room as it closed
  pub readonly size: Size,
  is_full: Bool,
}
  claim not @posts.is_empty() and every post in @posts { @watched.has(post.node) }

pub fn ClosedWindow.new(
  watched: Frozen<Set<Text>>,
  mask: Mask,
  take posts: List<Frozen<Post>>,
  take held: Set<Text>,
  size: Size,
  is_full: Bool,
) -> ClosedWindow {
  proved require not posts.is_empty() and every post in posts { watched.has(post.node) }

  ClosedWindow { watched, mask, posts, held, size, is_full }
}

// Other operators' windows share the posts, which stay as they are.
pub fn ClosedWindow.masked(self) -> ClosedWindow {
  ClosedWindow { ..self, mask: :nothing, posts: @posts.map(post => @mask.apply(post)) }
}

// A window that filled up was closed before the broker had read all that had arrived, so any node's
// lines may be waiting.
pub fn ClosedWindow.maybe_held(self) -> read Set<Text> {
  if @is_full { @watched } else { @held }
}

// What it takes to keep the window, and to make its report.
pub fn ClosedWindow.memory(self) -> Size { budget.window_memory(@size, @posts.size) }
pub fn ClosedWindow.report_memory(self) -> Size { budget.report_memory(@size) }

pub fn ClosedWindow.can_split(self) -> Bool { @posts.size > 1 and @size > budget.small_window_size }

// What the window would have been if it had filled up halfway, and the one that would have
// followed.
pub fn ClosedWindow.halves(self) -> (ClosedWindow, ClosedWindow) {
  require @can_split()
  claim result.0.posts + result.1.posts == @posts

  // A node whose lines are all in the second half isn't called silent in the first.
  claim identical(result.0.maybe_held(), @watched.value)

  middle = @posts.size / 2
  size = @posts[..middle].sum(post => budget.size_under(@mask, post))
  (
    ClosedWindow { ..self, posts: @posts[..middle], size, is_full: true },
    ClosedWindow { ..self, posts: @posts[middle..], size: @size - size },
  )
}

pub fn ClosedWindow.report(self) -> Text {
  require @mask is :nothing

  render(@watched, @posts, held: @maybe_held())
}
