import random

// The claims are about one change of a State. These tests go through the port, which commits them.
with Hub = new(1s, memory_limit: 1 << 30)

fn join() -> OperatorId {
  shared_state.change(Hub, (state, _) => state.join()) else panic("there's room")
}

fn select(id: OperatorId, nodes: [Text]) -> ClosedWindow? {
  shared_state.change(Hub, (state, tx) => state.select(edit tx, id, Frozen.of(Set.of(nodes))))
}

fn publish(node: Str, lines: Str) {
  post = Frozen.of(Post { node, lines })
  shared_state.change(Hub, (state, tx) => state.publish(edit tx, post, Clock.monotonic()))
}

fn close_window(id: OperatorId) -> ClosedWindow? {
  shared_state.change(Hub, (state, tx) => state.close_window(edit tx, id))
}

fn leave(id: OperatorId) {
  shared_state.change(Hub, (state, tx) => state.leave(edit tx, id))
}

fn due_at(id: OperatorId) -> MonotonicTime? { shared_state.read(Hub, state => state.due_at(id)) }

fn has_room_for(node: Str) -> Bool {
  shared_state.read(Hub, state => state.full_watcher_of(node) is none)
}

type Node = n1 | n01 | n2
type Seat = ann | bob
type Step = post(Node) | watch(Seat, List<Node>) | report(Seat) | reconnect(Seat)

// What an operator watches, the lines that it's owed, and when.
data Owed { nodes: List<Text> = [], lines: List<Text> = [], due: MonotonicTime? = none }

fn Owed.settle(edit self, closed: ClosedWindow?) {
  if closed is some(window) {
    expect window.posts.map(post => "{post.node} {post.lines}") == @lines
    expect window.watched.keys().sorted() == Set.of(@nodes).keys().sorted()
  } else {
    expect @lines.is_empty()
  }

  @lines.clear()
  @due = none
}

test "each window has its nodes' posts, once and in order, and is due 1 s after the first" (
  steps: List<Step>,
) {
  var ids = [join(), join()], model = [Owed {}, Owed {}]
  for number, step in steps {
    match step {
      :post(node) => {
        publish(node.name, "{number}\n")
        for edit owed in model {
          if not owed.nodes.has(node.name) { continue }
          owed.lines.push("{node.name} {number}\n")
          owed.due = owed.due else (Clock.monotonic() + 1s)
        }
      }
      :watch(seat, nodes) => {
        names = nodes.map(node => "{node.name}")
        model[Int(seat)].settle(select(ids[Int(seat)], names))
        model[Int(seat)].nodes = names
      }
      :report(seat) => model[Int(seat)].settle(close_window(ids[Int(seat)]))
      :reconnect(seat) => {
        leave(ids[Int(seat)])
        ids[Int(seat)] = join()
        model[Int(seat)] = Owed {}
      }
    }

    expect ids.map(id => due_at(id)) == model.map(owed => owed.due)
    _ = tasks.sleep(300ms)
  }

  for seat, id in ids { model[seat].settle(close_window(id)) }
}

test "posts that come after a window was copied are left for the next, when it's closed" {
  ann = join()
  _ = select(ann, ["n1"])
  publish("n1", "a\n")
  copied = shared_state.read(Hub, state => state.copy_window(ann)) else panic("it's open")
  expect copied.report() == "line 1 n1 x1 a\nend\n"
  _ = tasks.sleep(300ms)
  later = each(0, 2)
  for _ in 0..later { publish("n1", "b\n") }

  shared_state.change(Hub, (state, tx) => state.close_copied(edit tx, ann, 1, Clock.monotonic()))
  if later == 0 {
    expect due_at(ann) is none
  } else {
    expect due_at(ann) == Clock.monotonic() + 1s
    next = close_window(ann) else panic("it's open")
    expect next.report() == "line 1 n1 x2 b\nend\n" and next.size == 2 * 66
  }
}

test "a node is held until the last of its agents has been released" {
  ann = join()
  _ = select(ann, ["n1", "n2"])
  for _ in 0..2 { shared_state.change(Hub, (state, _) => state.hold("n2")) }
  for kind in ["unsure", "unsure", "silent"] {
    publish("n1", "up\n")
    expect close_window(ann)?.report() == "line 1 n1 x1 up\n{kind} 1 n2\nend\n"
    if kind == "unsure" { shared_state.change(Hub, (state, _) => state.release("n2")) }
  }
}

test "a window that filled up calls nobody silent" {
  ann = join()
  _ = select(ann, ["n1", "n2"])
  (count, kind) = each((1_032_444, "silent"), (1_032_445, "unsure"))
  publish("n1", "\n".repeat(count))
  expect close_window(ann)?.report() == "line 1 n1 x{count} \n{kind} 1 n2\nend\n"
}

test "a window is full at 64 MiB, counting 64 bytes extra a line, and holds up just its own nodes" {
  ann = join()
  _ = select(ann, ["n1", "n2"])
  kilobyte = "x".repeat(1024 - 64 - 1) + "\n"
  for _ in 0..64 * 1024 / 128 - 1 { publish("n1", kilobyte.repeat(128)) }
  publish("n1", kilobyte.repeat(128)[66..])  // This leaves room for "x\n".
  expect has_room_for("n1") and due_at(ann) == Clock.monotonic() + 1s

  publish("n1", "x\n")
  expect not has_room_for("n1") and not has_room_for("n2") and has_room_for("n3")
  expect due_at(ann) == Clock.monotonic()

  match each("report", "watch", "leave") {
    "report" => expect close_window(ann)?.size == 64 << 20
    "watch" => expect select(ann, ["n1"])?.size == 64 << 20
    else => leave(ann)
  }

  expect has_room_for("n1")
}

// Every node floods until it's held up. The windows are closed, but nobody reads the reports, and
// the flood goes on until it's held up again.
test "whoever watches a flood, it's held up while most memory is free, and a calm node isn't" (
  seed: u32,
) {
  var rng = random.new(seed)
  nodes = List.filled_by(1 + rng.below(16), i => "n{i}")
  operators = List.filled_by(1 + rng.below(if rng.below(4) == 0 { 255 } else { 16 }), _ => join())
  for id in operators {
    _ = select(id, List.filled_by(1 + rng.below(2), _ => nodes[rng.below(nodes.size)]))
  }

  bystander = join()
  _ = select(bystander, ["calm"])
  watched = nodes.filter(node => shared_state.read(Hub, state => state.watchers_of(node).size > 0))
  lines = "\n".repeat(2000)
  var taken = 0
  for _ in 0..2 {
    while watched.any(node => has_room_for(node)) {
      for node in watched {
        if has_room_for(node) { publish(node, lines) }
      }
    }

    publish("calm", "tick\n".repeat(1000))
    expect has_room_for("calm")
    taken += operators.sum(id => close_window(id)?.size else 0)
  }

  expect 64 << 20 <= taken <= 400 << 20
}

test "a window is full once it's as large as the room that's left, and a sent report frees its room" {
  (ann, bob) = (join(), join())
  _ = select(ann, ["n1", "n2"])
  shared_state.change(Hub, (state, _) => state.reserve_room(bob, 1 << 30))
  publish("n1", "\n".repeat(4000))
  expect has_room_for("n1")
  publish("n1", "\n".repeat(40))  // This passes 256 KiB.
  expect not has_room_for("n1") and due_at(ann) == Clock.monotonic()
  expect close_window(ann)?.report() == "line 1 n1 x4040 \nunsure 1 n2\nend\n"

  (left, fits) = each((2 << 20, 17), (4 << 20, 33))
  shared_state.change(Hub, (state, _) => state.reserve_room(ann, 0))
  shared_state.change(Hub, (state, _) => state.reserve_room(bob, (1 << 30) / 5 - left))
  while has_room_for("n1") { publish("n1", "\n".repeat(1000)) }

  expect close_window(ann)?.size == fits * 65_000
}

test "a window's halves have its posts and its size, and only the second calls a node silent" {
  ann = join()
  _ = select(ann, ["n1", "n2", "n3"])
  _ = shared_state.change(Hub, (state, tx) => state.set_mask(edit tx, ann, :name))
  for node in ["n1", "n2", "n2"] { publish(node, "{node}\n".repeat(2000)) }

  (first, second) = (close_window(ann) else panic("it's open")).halves()
  expect first.size == 2000 * (3 + 64 + 5) and second.size == 2 * first.size
  expect first.masked().report() == "line 1 n1 x2000 \\\{name}\nunsure 2 n[2-3]\nend\n"
  expect second.masked().report() == "line 1 n2 x4000 \\\{name}\nsilent 2 n[1,3]\nend\n"
  expect not first.can_split() and second.can_split()
}

test "a window counts what hiding a short name adds, but only for an operator who hides it" {
  (ann, bob) = (join(), join())
  for id in [ann, bob] { _ = select(id, ["n1", "long-name"]) }

  _ = shared_state.change(Hub, (state, tx) => state.set_mask(edit tx, ann, :name))
  for node in ["n1", "long-name"] { publish(node, "n1 n1 long-name\n") }

  expect close_window(ann)?.size == 2 * (16 + 64) + 2 * 5
  expect close_window(bob)?.size == 2 * (16 + 64)
}
