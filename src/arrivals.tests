import fake_net

with fake_net.Network = fake_net.new_fake_network(fake_net.no_faults),
  Net = fake_net.FakeNet {},
  Sockets = fake_net.FakeSockets {}

const port = 7000

// The two ends of a connection that has been through `accept`.
type Link { client: net.Conn, server: net.Conn }

fn dial(listening: net.Conn) -> Link {
  client = net.connect("127.0.0.1", port)
  :ok(server) = accept(listening) else panic("the connection wasn't accepted")
  Link { client, server }
}

fn Link.place(self) -> Place { place_of(@server.id()) }

// What has reached the broker, unread, from a connection.
type Input = nothing | lines | lines_and_end

fn Link.deliver(self, input: Input) {
  if input is not :nothing { _ = Net.write(@client, "up\n") }
  if input is :lines_and_end { _ = Net.shutdown(@client) }
}

// How long an agent waits for its turn, or none if that's more than a second.
fn time_to_turn(place: Place, node: Str) -> Duration? {
  start = Clock.monotonic()
  _ = tasks.within(1s, () => place.wait_for_turn(node)) catch _ { return none }
  Clock.monotonic() - start
}

// The same, if the earlier connection reads `size` bytes after 50 ms.
fn time_to_pass(place: Place, earlier: Place, size: Size) -> Duration? {
  tasks.all(
    () => time_to_turn(place, "n1"),
    () => {
      _ = tasks.sleep(50ms)
      earlier.note_read(size)
    },
  ).0
}

test "an agent waits for what may be its node's lines, as long as there's any to read"
    with Arrivals = new(10) {
  listening = net.listen("127.0.0.1", port)
  earlier = dial(listening)
  earlier_place = earlier.place()
  caller = each(Caller.unknown, Caller.agent("n1"), Caller.agent("n2"), Caller.operator)
  match caller {
    :unknown => {}
    :agent(node) => earlier_place.wait_for_turn(node)
    :operator => earlier_place.step_aside()
  }

  input = each(Input.nothing, Input.lines, Input.lines_and_end)
  earlier.deliver(input)
  later = dial(listening)
  expect time_to_turn(later.place(), "n1") == match input {
    _ if caller is :agent("n2") | :operator => some(0s)
    :nothing => some(0s)
    :lines | :lines_and_end => none
  }
}

test "a connection that's never quiet is passed once it has given more than could have been waiting"
    with Arrivals = new(10) {
  listening = net.listen("127.0.0.1", port)
  earlier = dial(listening)
  earlier_place = earlier.place()
  earlier_place.wait_for_turn("n1")
  earlier.deliver(:lines)
  later = dial(listening)
  extra = each(0, 1)
  expect time_to_pass(later.place(), earlier_place, most_unread(earlier.server.id()) + extra)
    == if extra > 0 { some(50ms) } else { none }
}

test "a connection that was passed while it was open is waited for once it has ended"
    with Arrivals = new(10) {
  listening = net.listen("127.0.0.1", port)
  first = dial(listening)
  first_place = first.place()
  first.deliver(each(Input.nothing, Input.lines))
  second = dial(listening)
  expect time_to_pass(second.place(), first_place, most_unread(first.server.id()) + 1) is not none

  first.deliver(:lines_and_end)
  third = dial(listening)
  expect time_to_turn(third.place(), "n1") is none
}

test "an agent waits for an open connection of its node just while that owes a piece"
    with Arrivals = new(10) {
  listening = net.listen("127.0.0.1", port)
  earlier = dial(listening)
  earlier_place = earlier.place()
  earlier_place.wait_for_turn("n1")
  earlier_place.schedule_piece(Clock.monotonic() + 2s)
  (node, delay, expected) = each(("n1", 1999ms, 0s), ("n1", 2s, 50ms), ("n2", 2s, 0s))
  _ = tasks.sleep(delay)
  later = dial(listening)
  (waited, _) = tasks.all(
    () => time_to_turn(later.place(), node),
    () => {
      _ = tasks.sleep(50ms)
      earlier_place.schedule_piece(none)
    },
  )

  expect waited == expected
}

test "a connection that leaves before its first line is forgotten" with Arrivals = new(10) {
  _link = dial(net.listen("127.0.0.1", port))
  Arrivals.remove(1)
  Arrivals.identify(1, :agent("n1"))
  expect Arrivals.find_ahead(2, "n1") is none
}

test "an agent doesn't wait for a later connection" with Arrivals = new(10) {
  listening = net.listen("127.0.0.1", port)
  earlier = dial(listening)
  later = dial(listening)
  later.deliver(:lines_and_end)
  expect time_to_turn(earlier.place(), "n1") == 0s
}

test "an agent stops waiting for a connection that the listener turns away"
    with Arrivals = new(10) {
  listening = net.listen("127.0.0.1", port)
  refused = dial(listening)
  refused.deliver(:lines_and_end)
  later = dial(listening)
  (waited, _) = tasks.all(
    () => time_to_turn(later.place(), "n1"),
    () => {
      _ = tasks.sleep(95ms)
      Net.close(refused.server)
    },
  )

  expect waited == 100ms
}

test "a full broker accepts nobody while an agent is waiting for its turn" with Arrivals = new(3) {
  listening = net.listen("127.0.0.1", port)
  links = List.filled_by(2, _ => dial(listening))
  Arrivals.identify(2, :agent("n1"))
  expect Arrivals.can_accept()
  refused = dial(listening)
  expect not Arrivals.can_accept()

  match each("has its turn", "leaves", "sees another turned away") {
    "has its turn" => Arrivals.stop_waiting(2)
    "leaves" => Arrivals.remove(2)
    else => Net.close(refused.server)
  }

  expect Arrivals.can_accept()
}

// A connection's session starts after `delay`, and then takes `work` to publish its lines.
type Visit { role: Role, input: Input, delay: Pause, work: Pause }
type Role = n1 | n2 | operator | bad_first_line
type Visits = List<Visit> where it.size <= 6

table Pause | length: Duration {
  at_once   | 0s
  short     | 5ms
  long      | 50ms
}

// When an agent had its turn, and when it had finished publishing.
data Turn { start: MonotonicTime, end: MonotonicTime }

fn Visit.serve(self, link: Link) -> Turn? {
  _ = tasks.sleep(@delay.length)
  place = link.place()
  var turn: Turn? = none
  match @role {
    :n1 | :n2 => {
      place.wait_for_turn(@role.name)
      start = Clock.monotonic()
      _ = tasks.sleep(@work.length)
      turn = Turn { start, end: Clock.monotonic() }
      var input = List<u8>()
      _ = Net.read_some(link.server, edit input, 100)
      place.note_read(input.size)
    }
    :operator => place.step_aside()
    :bad_first_line => return none
  }

  // An open connection outlasts every agent's wait, and so does an operator who is slow to leave.
  if @input is not :lines_and_end or @role is :operator { _ = tasks.sleep(1h) }
  turn
}

test "every agent has its turn soon, and after each of its node's connections that had ended" (
  visits: Visits,
) with Arrivals = new(10) {
  listening = net.listen("127.0.0.1", port)
  links = visits.map(visit => {
    link = dial(listening)
    link.deliver(visit.input)
    link
  })

  start = Clock.monotonic()
  turns = simulate(only: [], () => tasks.map_index(visits.size, i => visits[i].serve(links[i])))
  for i, visit in visits {
    if visit.role is not :n1 | :n2 { continue }
    turn = turns[i] else panic("an agent has a turn")
    expect turn.start - start < 1s
    for j, earlier in visits[..i] {
      if earlier.role == visit.role and earlier.input is :lines_and_end {
        expect turns[j] is some(before) and before.end <= turn.start
      }
    }
  }

  expect Arrivals.count_unknown() == 0
}

test "a crowd of strangers delays an agent by a millisecond" with Arrivals = new(1000) {
  listening = net.listen("127.0.0.1", port)
  links = List.filled_by(many_unknown + 2, _ => dial(listening))
  expect time_to_turn(links[links.size - 1].place(), "n1") == 1ms
}
