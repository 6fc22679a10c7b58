// The file that says which nodes are in each rack. A line is a name and a selection, which may use
// the racks above it, and `#` starts a comment.
import ./names
import ./selection { Racks }

pub data BadLine { line_number: Int, problem: Text }

pub fn parse(text: Str) -> Racks fails BadLine {
  var racks = Racks {}
  for index, line in text.lines() {
    line_number = index + 1
    words = line.cut('#').0.words().list()
    if words.is_empty() { continue }
    [name, members] = words else fail BadLine { line_number, problem: "expected NAME SELECTION" }
    if not names.is_name(name) { fail BadLine { line_number, problem: names.rule } }
    if racks.nodes.has(name) {
      fail BadLine { line_number, problem: "that rack is already defined" }
    }

    nodes = selection.parse(members, racks) catch e {
      fail BadLine { line_number, problem: e.message() }
    }

    racks.nodes[name] = nodes.keys()
  }

  racks
}
