// Keeps a node's connections in the order in which they arrived, though their tasks run in any.
//
// An agent waits for each earlier connection whose end has reached this machine, unless that turns
// out not to be its node's. Such a connection has all of its input, so it's sure to finish. One
// that's still open may never finish, so it only gets a head start, unless it has a piece of a line
// that's due to be shown.
must only panic explicitly

import net
import tasks
import server/listener

// How long an earlier connection that's still open may take to read the input that it has.
const head_start = 10ms

// How often to look for what comes with no wake, such as the listener turning a connection away.
const recheck_interval = 10ms

// Looking at more sockets than this takes longer than serving a connection does.
const many_unknown = 100

const changed = tasks.Notify.new()

// Until its first line has been read, a connection may be any node's.
type Caller = unknown | agent(node: Text) | operator

type Arrival {
  number: Int,
  socket: net.ConnId,
  open_through: Int = 0,  // Its end hadn't come when the connections up to this one arrived.
  piece_due_at: MonotonicTime? = none,  // when its unfinished line is to be shown
}

// An earlier connection that may have lines of the same node to publish.
type Ahead { number: Int, socket: net.ConnId, is_unknown: Bool, is_waiting: Bool, owes_piece: Bool }

pub type State {
  slots: Int,
  newest: Int = 0,
  callers: Map<Int, Caller> = Map(),
  queues: Map<Caller, List<Arrival>> = Map(),  // oldest first
  waiting: Set<Int> = Set(),                   // the agents that haven't had their turn
}
  // Each connection is in its caller's queue, once, and in no other.
  claim every number, caller in @callers {
    number <= @newest and @queues.get(caller) is some(queue) and has_number(queue, number)
  }
  claim every caller, queue in @queues {
    every arrival in queue { @callers.get(arrival.number) == caller }
  }
  claim every _, queue in @queues { not queue.is_empty() and is_oldest_first(queue) }

  // A connection that has gone isn't thought to be waiting.
  claim every number in @waiting { @callers.get(number) is some(:agent(_)) }

spec fn has_number(queue: [Arrival], number: Int) -> Bool {
  any arrival in queue { arrival.number == number }
}

spec fn is_oldest_first(queue: [Arrival]) -> Bool {
  every j in 0..queue.size {
    every i in 0..j { queue[i].number < queue[j].number }
  }
}

pub shared port Arrivals = State {
  can_accept,
  add,
  number_of,
  identify,
  count_unknown,
  find_ahead,
  mark_open,
  schedule_piece,
  stop_waiting,
  remove,
}

// `slots` is the number of connections that the listener can hold.
pub fn new(slots: Int) -> State { State { slots } }

// Connections are numbered here, since the listener may start their sessions in another order.
pub fn accept(listening: net.Conn) -> Net.accept {
  while not Arrivals.can_accept() {
    if listener.is_stopping() { return :closed }  // A pause would keep it from draining.
    if tasks.sleep(recheck_interval) is not :woke { return :canceled }
  }

  outcome = Net.accept(listening)
  if outcome is :ok(socket) { Arrivals.add(socket.id()) }
  outcome
}

// Later connections may wait for this one until its Place is dropped, even by a panic.
pub unique type Place { number: Int } cleanup Arrivals.remove(number)

pub fn place_of(socket: net.ConnId) -> Place {
  Place { number: Arrivals.number_of(socket) else panic("the socket came from `accept`") }
}

// Says that the connection is an operator's, so that no agent waits for it.
pub fn Place.step_aside(self) { Arrivals.identify(@number, :operator) }

// Returns once the connection may publish as `node`. Fails if a shutdown cancels the wait.
pub fn Place.wait_for_turn(self, node: Str) {
  Arrivals.identify(@number, :agent(node))

  // One look at a socket serves all the agents that have arrived by then, so let some more arrive.
  if Arrivals.count_unknown() > many_unknown { _ = tasks.sleep(1ms) }

  while Arrivals.find_ahead(@number, node) is some(ahead) {
    signal_for(ahead.number).watch(watch => @wait_for(ahead, watch))
    if tasks.is_canceled() { fail listener.EndReason.draining }
  }

  Arrivals.stop_waiting(@number)
}

// From `due_at` until the next call, the node's new connections wait for this one. So a piece
// that's late, because the broker was held up or has no room for it, still comes before their
// lines.
pub fn Place.schedule_piece(self, due_at: MonotonicTime?) {
  Arrivals.schedule_piece(@number, due_at)
}

// Waits until `ahead` has moved on, or has been open throughout its head start.
fn Place.wait_for(self, ahead: Ahead, watch: tasks.Watch) {
  if not ahead.is_waiting and not ahead.owes_piece {
    // This sees a close or a reset even behind unread input. It's a race, because on a broker
    // that's held up, a time limit could run out before the socket had been looked at.
    (end, close) = tasks.race(() => watch.wait(head_start), () => Net.wait_for_close(ahead.socket))
    if close is not :closed {
      if end is :timed_out { Arrivals.mark_open(ahead.number, through: @number) }
      return
    }
  }

  _ = watch.wait(if ahead.is_unknown { recheck_interval } else { forever })
}

// What the agents that are waiting for this connection listen to.
fn signal_for(number: Int) -> tasks.Notify { changed.derive(number) }

// A full listener turns agents away, and their lines are lost. If some of its slots are only held
// by agents that are waiting for their turn, new clients are better off in the system's queue.
fn State.can_accept(edit self) -> Bool {
  if @callers.size >= @slots { @forget_turned_away() }
  @callers.size < @slots or @waiting.is_empty()
}

fn State.add(edit self, socket: net.ConnId) {
  claim @newest == old @newest + 1 and @callers.get(@newest) is some(:unknown)
  claim @leaves_others(old self, @newest)

  @newest += 1
  @enqueue(Arrival { number: @newest, socket }, :unknown)
}

// A connection that never got a session has no Place to remove it.
fn State.forget_turned_away(edit self) {
  unknown = @queues.get(:unknown) else return
  for arrival in unknown.filter(arrival => not Net.is_open(arrival.socket)) {
    @remove(arrival.number)
  }
}

fn State.number_of(self, socket: net.ConnId) -> Int? {
  @queues.get(:unknown)?.last_where(arrival => arrival.socket == socket)?.number
}

fn State.identify(edit self, number: Int, caller: Caller) {
  claim if (old @callers).has(number) {
    @callers.get(number) == caller and @waiting.has(number) == (caller is :agent(_))
  }

  claim @leaves_others(old self, number)

  arrival = @dequeue(number) else return
  @enqueue(arrival, caller)
  if caller is :agent(_) { @waiting.add(number) }
}

fn State.count_unknown(self) -> Size { @queues.get(:unknown)?.size else 0 }

// It looks from the latest back, so that a node's connections wake one another in a chain.
fn State.find_ahead(edit self, number: Int, node: Str) -> Ahead? {
  // An agent only waits for an earlier connection that's still here and may be its node's. So no
  // agents wait for each other in a circle.
  claim if result is some(ahead) {
    ahead.number < number
      and @callers.get(ahead.number) == if ahead.is_unknown { Caller.unknown } else { :agent(node) }
      and ahead.is_waiting == @waiting.has(ahead.number)
  }

  claim identical(@callers, old @callers) and identical(@waiting, old @waiting)

  for caller in [Caller.agent(node), Caller.unknown] {
    edit queue = @queues.get(caller) else continue
    for i in reverse 0..count_before(queue, number) {
      edit earlier = queue[i]
      owes_piece = earlier.owes_piece()
      if not owes_piece and (earlier.open_through >= number or not Net.is_open(earlier.socket)) {
        continue
      }

      // A socket whose end has come is never quiet, even once that has been read.
      is_waiting = @waiting.has(earlier.number)
      if is_waiting or owes_piece or Net.peek(earlier.socket) is not :quiet {
        is_unknown = caller is :unknown
        return Ahead {
          number: earlier.number,
          socket: earlier.socket,
          is_unknown,
          is_waiting,
          owes_piece,
        }
      }

      earlier.open_through = @newest
    }
  }

  none
}

fn State.mark_open(edit self, number: Int, through: Int) {
  claim identical(@callers, old @callers) and identical(@waiting, old @waiting)

  caller = @callers.get(number) else return  // It has gone since.
  edit queue = @queues[caller]
  edit arrival = queue[position(queue, number)]
  arrival.open_through = max(arrival.open_through, through)
}

fn State.schedule_piece(edit self, number: Int, due_at: MonotonicTime?) {
  claim identical(@callers, old @callers) and identical(@waiting, old @waiting)

  caller = @callers.get(number) else panic("the connection has a Place")
  edit queue = @queues[caller]
  edit arrival = queue[position(queue, number)]

  // A wake at every read would keep starting a busy connection's head start again.
  if arrival.owes_piece() { wake_those_behind(number) }
  arrival.piece_due_at = due_at
}

fn Arrival.owes_piece(self) -> Bool { @piece_due_at is some(time) and time <= Clock.monotonic() }

fn State.stop_waiting(edit self, number: Int) {
  claim not @waiting.has(number) and has_woken(number)
  claim @leaves_others(old self, number)

  @waiting.swap_remove(number)
  wake_those_behind(number)
}

fn State.remove(edit self, number: Int) {
  claim not @callers.has(number) and has_woken(number)
  claim @leaves_others(old self, number)

  _ = @dequeue(number)
}

fn State.enqueue(edit self, arrival: Arrival, caller: Caller) {
  proved require arrival.number <= @newest and not @callers.has(arrival.number)

  @callers[arrival.number] = caller
  edit queue = @queues.get_or_insert(caller, [])
  queue.insert(count_before(queue, arrival.number), arrival)
}

fn State.dequeue(edit self, number: Int) -> Arrival? {
  @stop_waiting(number)
  caller = try @callers.swap_remove(number)
  edit queue = @queues[caller]
  arrival = queue.remove(position(queue, number))
  if queue.is_empty() { @queues.swap_remove(caller) }
  arrival
}

// No connection but `number` has come, gone, changed its caller, or begun or stopped waiting.
spec fn State.leaves_others(self, before: State, number: Int) -> Bool {
  every other: Int {
    other == number
      or (@callers.get(other) == before.callers.get(other)
        and @waiting.has(other) == before.waiting.has(other))
  }
}

fn wake_those_behind(number: Int) { signal_for(number).wake_all() }

spec fn has_woken(number: Int) -> Bool { wake_those_behind(number) called }

fn position(queue: [Arrival], number: Int) -> Size {
  proved require is_oldest_first(queue) and has_number(queue, number)
  claim result < queue.size and queue[result].number == number

  count_before(queue, number)
}

fn count_before(queue: [Arrival], number: Int) -> Size {
  proved require is_oldest_first(queue)
  claim result <= queue.size
  claim every i, arrival in queue { (i < result) == (arrival.number < number) }

  queue.partition_point(arrival => arrival.number < number)
}
