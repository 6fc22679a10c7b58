// Keeps a node's connections in the order in which they arrived, though their tasks run in any.
//
// An agent waits for each earlier connection whose end has reached this machine, unless that turns
// out not to be its node's. Such a connection has all of its input, so it's sure to finish. One
// that's still open may never finish, so it's passed, unless it has a piece of a line that's due to
// be shown.
//
// A busy broker can be any amount of time late in hearing of a close. So a connection only counts
// as open once it has nothing left to read, or has given more than could have been waiting.
must only panic explicitly

import net
import sockets { Sockets }
import tasks
import server/listener

// Besides what a socket's buffer holds, the listener reads ahead, and the system lets the buffer
// overflow by a packet.
const buffer_slack = 256 << 10

// How often to look for what comes with no wake, such as the listener turning a connection away.
const recheck_interval = 10ms

// Looking at more sockets than this takes longer than serving a connection does.
const many_unknown = 100

const changed = tasks.Notify.new()

// Until its first line has been read, a connection may be any node's.
type Caller = unknown | agent(node: Text) | operator

type Arrival {
  number: Int,
  socket: net.ConnId,
  open_through: Int = 0,  // Its end hadn't come when the connections up to this one arrived.
  backlog: Backlog? = none,
  piece_due_at: MonotonicTime? = none,  // when its unfinished line is to be shown
}

// At most `size` bytes are left of what had come when the connections up to `through` arrived.
data Backlog { through: Int, size: Int }

// An earlier connection that may have lines of the same node to publish.
type Ahead { number: Int, is_unknown: Bool }

pub type State {
  slots: Int,
  newest: Int = 0,
  callers: Map<Int, Caller> = Map(),
  queues: Map<Caller, List<Arrival>> = Map(),  // oldest first
  waiting: Set<Int> = Set(),                   // the agents that haven't had their turn
}
  // Each connection is in its caller's queue, once, and in no other.
  claim every number, caller in @callers {
    number <= @newest and @queues.get(caller) is some(queue) and has_number(queue, number)
  }
  claim every caller, queue in @queues {
    every arrival in queue { @callers.get(arrival.number) == caller }
  }
  claim every _, queue in @queues { not queue.is_empty() and is_oldest_first(queue) }

  // A connection that has gone isn't thought to be waiting.
  claim every number in @waiting { @callers.get(number) is some(:agent(_)) }

spec fn has_number(queue: [Arrival], number: Int) -> Bool {
  any arrival in queue { arrival.number == number }
}

spec fn is_oldest_first(queue: [Arrival]) -> Bool {
  every j in 0..queue.size {
    every i in 0..j { queue[i].number < queue[j].number }
  }
}

pub shared port Arrivals = State {
  can_accept,
  add,
  number_of,
  identify,
  count_unknown,
  find_ahead,
  note_read,
  schedule_piece,
  stop_waiting,
  remove,
}

// `slots` is the number of connections that the listener can hold.
pub fn new(slots: Int) -> State { State { slots } }

// Connections are numbered here, since the listener may start their sessions in another order.
pub fn accept(listening: net.Conn) -> Net.accept {
  while not Arrivals.can_accept() {
    if listener.is_stopping() { return :closed }  // A pause would keep it from draining.
    if tasks.sleep(recheck_interval) is not :woke { return :canceled }
  }

  outcome = Net.accept(listening)
  if outcome is :ok(socket) { Arrivals.add(socket.id()) }
  outcome
}

// Later connections may wait for this one until its Place is dropped, even by a panic.
pub unique type Place { number: Int } cleanup Arrivals.remove(number)

pub fn place_of(socket: net.ConnId) -> Place {
  Place { number: Arrivals.number_of(socket) else panic("the socket came from `accept`") }
}

// Says that the connection is an operator's, so that no agent waits for it.
pub fn Place.step_aside(self) { Arrivals.identify(@number, :operator) }

// Returns once the connection may publish as `node`. Fails if a shutdown cancels the wait.
pub fn Place.wait_for_turn(self, node: Str) {
  Arrivals.identify(@number, :agent(node))

  // One look at a socket serves all the agents that have arrived by then, so let some more arrive.
  if Arrivals.count_unknown() > many_unknown { _ = tasks.sleep(1ms) }

  while Arrivals.find_ahead(@number, node) is some(ahead) {
    _ = signal_for(ahead.number).wait(if ahead.is_unknown { recheck_interval } else { forever })
    if tasks.is_canceled() { fail listener.EndReason.draining }
  }

  Arrivals.stop_waiting(@number)
}

// From `due_at` until the next call, the node's new connections wait for this one. So a piece
// that's late, because the broker was held up or has no room for it, still comes before their
// lines.
pub fn Place.schedule_piece(self, due_at: MonotonicTime?) {
  Arrivals.schedule_piece(@number, due_at)
}

// The node's new connections look at this one again after each of its reads.
pub fn Place.note_read(self, size: Size) { Arrivals.note_read(@number, size) }

// What the agents that are waiting for this connection listen to.
fn signal_for(number: Int) -> tasks.Notify { changed.derive(number) }

// A full listener turns agents away, and their lines are lost. If some of its slots are only held
// by agents that are waiting for their turn, new clients are better off in the system's queue.
fn State.can_accept(edit self) -> Bool {
  if @callers.size >= @slots { @forget_turned_away() }
  @callers.size < @slots or @waiting.is_empty()
}

fn State.add(edit self, socket: net.ConnId) {
  claim @newest == old @newest + 1 and @callers.get(@newest) is some(:unknown)
  claim @leaves_others(old self, @newest)

  @newest += 1
  @enqueue(Arrival { number: @newest, socket }, :unknown)
}

// A connection that never got a session has no Place to remove it.
fn State.forget_turned_away(edit self) {
  unknown = @queues.get(:unknown) else return
  for arrival in unknown.filter(arrival => not Net.is_open(arrival.socket)) {
    @remove(arrival.number)
  }
}

fn State.number_of(self, socket: net.ConnId) -> Int? {
  @queues.get(:unknown)?.last_where(arrival => arrival.socket == socket)?.number
}

fn State.identify(edit self, number: Int, caller: Caller) {
  claim if (old @callers).has(number) {
    @callers.get(number) == caller and @waiting.has(number) == (caller is :agent(_))
  }

  claim @leaves_others(old self, number)

  arrival = @dequeue(number) else return
  @enqueue(arrival, caller)
  if caller is :agent(_) { @waiting.add(number) }
}

fn State.count_unknown(self) -> Size { @queues.get(:unknown)?.size else 0 }

// It looks from the latest back, so that a node's connections wake one another in a chain.
fn State.find_ahead(edit self, number: Int, node: Str) -> Ahead? {
  // An agent only waits for an earlier connection that's still here and may be its node's. So no
  // agents wait for each other in a circle.
  claim if result is some(ahead) {
    ahead.number < number
      and @callers.get(ahead.number) == if ahead.is_unknown { Caller.unknown } else { :agent(node) }
  }

  claim identical(@callers, old @callers) and identical(@waiting, old @waiting)

  for caller in [Caller.agent(node), Caller.unknown] {
    edit queue = @queues.get(caller) else continue
    for i in reverse 0..count_before(queue, number) {
      edit earlier = queue[i]
      owes_piece = earlier.owes_piece()
      if not owes_piece and (earlier.open_through >= number or not Net.is_open(earlier.socket)) {
        continue
      }

      // A socket whose end has come is never quiet, even once that has been read.
      if @waiting.has(earlier.number) or owes_piece or Net.peek(earlier.socket) is not :quiet {
        if earlier.backlog is none {
          earlier.backlog = Backlog { through: @newest, size: most_unread(earlier.socket) }
        }

        return Ahead { number: earlier.number, is_unknown: caller is :unknown }
      }

      earlier.open_through = @newest
      earlier.backlog = none
    }
  }

  none
}

// The most input that can have reached this machine without having been read. If the system
// won't say, it may be any amount.
fn most_unread(socket: net.ConnId) -> Int {
  :ok(:number(size)) = Sockets.get_option(socket, :receive_buffer) else return Int.max_value()
  size.checked_add(buffer_slack) else panic("a buffer's size fits in 32 bits")
}

fn State.note_read(edit self, number: Int, size: Size) {
  claim identical(@callers, old @callers) and identical(@waiting, old @waiting)
  claim has_woken(number)

  wake_those_behind(number)
  caller = @callers.get(number) else panic("the connection has a Place")
  edit queue = @queues[caller]
  edit arrival = queue[position(queue, number)]
  edit backlog = arrival.backlog else return
  if size <= backlog.size {
    backlog.size -= size
  } else {
    arrival.open_through = max(arrival.open_through, backlog.through)
    arrival.backlog = none
  }
}

fn State.schedule_piece(edit self, number: Int, due_at: MonotonicTime?) {
  claim identical(@callers, old @callers) and identical(@waiting, old @waiting)

  caller = @callers.get(number) else panic("the connection has a Place")
  edit queue = @queues[caller]
  edit arrival = queue[position(queue, number)]
  if arrival.owes_piece() { wake_those_behind(number) }
  arrival.piece_due_at = due_at
}

fn Arrival.owes_piece(self) -> Bool { @piece_due_at is some(time) and time <= Clock.monotonic() }

fn State.stop_waiting(edit self, number: Int) {
  claim not @waiting.has(number) and has_woken(number)
  claim @leaves_others(old self, number)

  @waiting.swap_remove(number)
  wake_those_behind(number)
}

fn State.remove(edit self, number: Int) {
  claim not @callers.has(number) and has_woken(number)
  claim @leaves_others(old self, number)

  _ = @dequeue(number)
}

fn State.enqueue(edit self, arrival: Arrival, caller: Caller) {
  proved require arrival.number <= @newest and not @callers.has(arrival.number)

  @callers[arrival.number] = caller
  edit queue = @queues.get_or_insert(caller, [])
  queue.insert(count_before(queue, arrival.number), arrival)
}

fn State.dequeue(edit self, number: Int) -> Arrival? {
  @stop_waiting(number)
  caller = try @callers.swap_remove(number)
  edit queue = @queues[caller]
  arrival = queue.remove(position(queue, number))
  if queue.is_empty() { @queues.swap_remove(caller) }
  arrival
}

// No connection but `number` has come, gone, changed its caller, or begun or stopped waiting.
spec fn State.leaves_others(self, before: State, number: Int) -> Bool {
  every other: Int {
    other == number
      or (@callers.get(other) == before.callers.get(other)
        and @waiting.has(other) == before.waiting.has(other))
  }
}

fn wake_those_behind(number: Int) { signal_for(number).wake_all() }

spec fn has_woken(number: Int) -> Bool { wake_those_behind(number) called }

fn position(queue: [Arrival], number: Int) -> Size {
  proved require is_oldest_first(queue) and has_number(queue, number)
  claim result < queue.size and queue[result].number == number

  count_before(queue, number)
}

fn count_before(queue: [Arrival], number: Int) -> Size {
  proved require is_oldest_first(queue)
  claim result <= queue.size
  claim every i, arrival in queue { (i < result) == (arrival.number < number) }

  queue.partition_point(arrival => arrival.number < number)
}
