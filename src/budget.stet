// How the broker's memory is shared out. What isn't for windows or records is for connections, and
// for making reports and summaries.
import ./mask { Mask, name_growth }
import ./report { Post }

// All the windows share a fifth of the memory, until their reports have been sent, and all the
// records share a sixteenth.
const windows_divisor = 5
const records_divisor = 16

// A window is full at this size, or sooner if room is short. It then closes early, and its nodes'
// agents wait until its operator has taken it.
const max_window_size = 64 << 20

// A window or a record has this much room, however much the others have taken.
pub const small_window_size = 256 << 10
pub const small_record_size = 4 << 20

// A line counts for more than its bytes, since it may need a label of its own.
const line_overhead = 64

// What keeping a post takes besides its lines, which matters if they come one at a time.
const post_overhead = 128

// Making a report can hold its lines four times over: masked, gathered by node, gathered by voice
// and as rows.
const copies_per_report = 4

pub fn room_for_windows(memory_limit: Int) -> Int { memory_limit / windows_divisor }
pub fn room_for_records(memory_limit: Int) -> Int { memory_limit / records_divisor }

// A window is full once it's as large as the room that's left. So flooded windows come to equal
// shares, and leave one more for the rest.
pub fn window_limit(room_left: Int) -> Int { room_left.clamp(small_window_size, max_window_size) }

// What a post adds to the size of a window that has this mask. Hiding a short name can make a line
// several times as long.
pub fn size_under(mask: Mask, post: Post) -> Size {
  growth = if mask.hides_name { name_growth(post) } else { 0 }
  post.lines.size + line_overhead * post.lines.count("\n") + growth
}

// What it takes to keep a window of this size, and to make its report.
pub fn window_memory(size: Size, post_count: Size) -> Size { size + post_overhead * post_count }
pub fn report_memory(size: Size) -> Size { copies_per_report * size }
