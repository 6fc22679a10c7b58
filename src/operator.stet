// An operator's connection. Only this task writes to its socket, so its output stays in order.
import cores
import shared_state
import tasks
import server/listener
import ./closed_window { ClosedWindow }
import ./command
import ./hub { Hub, OperatorId }
import ./mask { Mask }
import ./memory
import ./noise { Noise }
import ./record { Filtered }
import ./recorder { Recorder }
import ./refusal { Refusal }
import ./selection { Racks }

pub const max_command_size = 1 << 20

// How long an operator who isn't reading may keep agents waiting, before it's disconnected.
const max_stall = 5s

// However the connection ends, even in a panic, its Seat is dropped and the watch ends.
unique type Seat { id: OperatorId } cleanup leave(id)

fn leave(id: OperatorId) {
  shared_state.change(Hub, (state, tx) => state.leave(edit tx, id))
}

// What an operator has asked for. Only its own task has this, so it can't affect another's reports.
type Session { id: OperatorId, watched: Frozen<Set<Text>>? = none, recorder: Recorder }

pub fn serve(edit connection: listener.Connection, first_command: Str, racks: Racks) {
  id = shared_state.change(Hub, (state, _) => state.join())
    else return connection.send("error too many operators\n")
  seat = Seat { id }
  var session = Session { id: seat.id, recorder: Recorder(id) }, line = copy first_command.bytes
  loop {
    session.carry_out(edit connection, line, racks) catch Refusal(reason) {
      reply = "error {reason.message()}\n"
      if reason is :not_a_command {
        session.close_and_report(edit connection)
        return send(edit connection, id, reply)
      }

      send(edit connection, id, reply)
    }

    line = session.report_until_command(edit connection)
  }
}

fn Session.carry_out(edit self, edit connection: listener.Connection, line: [u8], racks: Racks) {
  match command.parse(line, has_selection: @watched is not none) {
    :blank => {}
    :watch(text) => @watch(edit connection, text, racks)
    :mask(chosen) => @set_mask(edit connection, chosen)
    :mark => @mark(edit connection)
    :summary(without) => @summarize(edit connection, without)
  }
}

fn Session.watch(edit self, edit connection: listener.Connection, text: Str, racks: Racks) {
  (nodes, label) = compute(() => {
    parsed = selection.parse(text, racks)
    (Frozen.of(parsed), selection.format(parsed))
  }) catch selection.Error(e) {
    fail Refusal.bad_selection(e)
  }

  @recorder.stop()
  closed = shared_state.change(Hub, (state, tx) => state.select(edit tx, @id, nodes))
  @report_closed(edit connection, closed)
  @watched = nodes
  send(edit connection, @id, "watching {nodes.size} {label}\n")
}

fn Session.set_mask(edit self, edit connection: listener.Connection, chosen: Mask) {
  @recorder.stop()
  closed = shared_state.change(Hub, (state, tx) => state.set_mask(edit tx, @id, chosen))
  @report_closed(edit connection, closed)
  send(edit connection, @id, "masking {chosen.word}\n")
}

fn Session.mark(edit self, edit connection: listener.Connection) {
  @recorder.prepare()
  @close_and_report(edit connection)
  @recorder.start(@watched else panic("a selection is in force"))
  send(edit connection, @id, "marked\n")
}

fn Session.summarize(edit self, edit connection: listener.Connection, without: Noise?) {
  @recorder.refuse_unless_recording()
  as_cleanup(() => {
    copied = shared_state.read(Hub, state => state.copy_window(@id))
    maybe_held = if copied is some(window) {
      copy window.maybe_held()
    } else {
      shared_state.read(Hub, state => state.held_nodes())
    }

    if take copied is some(window) {
      memory.wait_for_summary(edit connection, @id, window.report_memory())
      @send_report(edit connection, window, :copied_for_summary)
      @recorder.refuse_unless_recording()  // The window may have been too much for the record.
    }

    @send_summary(edit connection, without, maybe_held)
  })
}

fn Session.send_summary(
  self,
  edit connection: listener.Connection,
  without: Noise?,
  maybe_held: Set<Text>,
) {
  record = @recorder.record() else panic("the command would have been refused")
  memory.wait_for_summary(edit connection, @id, record.summary_memory())
  (heading, text) = compute(() => {
    chosen = without else return (Text("summary\n"), Frozen.of(record.summary(maybe_held)))
    Filtered { report, left_out } = take record.summary_without(chosen, maybe_held)
    ("summary without {left_out}\n", Frozen.of(report))
  })

  send(edit connection, @id, heading, also_kept: text.size)
  send(edit connection, @id, text)
}

// Sends each report as it falls due, and returns the operator's next line.
fn Session.report_until_command(edit self, edit connection: listener.Connection) -> List<u8> {
  loop {
    if is_due(@id) { @close_and_report(edit connection) }
    input = wait_for_command(edit connection, @id) catch reason {
      // The lines that have been collected are still owed, as at a shutdown.
      @close_and_report(edit connection)
      fail reason
    }

    if input is some(line) { return line }
  }
}

fn due_at(id: OperatorId) -> MonotonicTime? { shared_state.read(Hub, state => state.due_at(id)) }

fn is_due(id: OperatorId) -> Bool { due_at(id) is some(time) and time <= Clock.monotonic() }

// Returns the operator's next line, or none as soon as the window may need attention.
fn wait_for_command(edit connection: listener.Connection, id: OperatorId) -> List<u8>? {
  due = due_at(id)
  timeout = if due is some(time) { time - Clock.monotonic() } else { forever }
  connection.mark_idle()
  event = connection.wait_for_more_input_or(hub.signal_for(id), timeout, () => due_at(id) != due)
  if event is not :input { return none }

  // A read of part of a line would hold up the reports until the rest arrived.
  has_line = connection.buffered().has('\n') or connection.buffered_size() > max_command_size + 1
  if has_line { connection.read_line(max_command_size) } else { none }
}

fn Session.close_and_report(edit self, edit connection: listener.Connection) {
  closed = shared_state.change(Hub, (state, tx) => state.close_window(edit tx, @id))
  @report_closed(edit connection, closed)
}

// `closed` is none if no window was open.
fn Session.report_closed(
  edit self,
  edit connection: listener.Connection,
  take closed: ClosedWindow?,
) {
  var parts = memory.Parts(closed else return)

  // A shutdown cancels the sessions that are between commands, which mustn't lose a report.
  as_cleanup(() => {
    while take parts.wait_for_next(edit connection) is some(part) {
      @send_report(edit connection, part, :closed, also_kept: parts.memory())
    }
  })
}

// If the open window is too much for the record, `summary` is refused, and mustn't close it. So it
// works on a copy, and only closes and reports the window once the record has taken its lines.
type Source = closed | copied_for_summary

// Every report goes through here, so a record gets just the lines that the reports give, or is
// dropped.
fn Session.send_report(
  edit self,
  edit connection: listener.Connection,
  take window: ClosedWindow,
  source: Source,
  also_kept: Size = 0,
) {
  count = window.posts.size
  text = @make_report(window)
  if source is :copied_for_summary {
    if @recorder.record() is none { return }
    now = Clock.monotonic()
    shared_state.change(Hub, (state, tx) => state.close_copied(edit tx, @id, count, now))
  }

  send(edit connection, @id, text, also_kept)
}

// This takes the window so that it's freed before the send, when only the text has room reserved.
fn Session.make_report(edit self, take window: ClosedWindow) -> Frozen<Text> {
  (text, growth) = compute(() => {
    masked = window.masked()
    (Frozen.of(masked.report()), Frozen.of(@recorder.growth(masked.posts)))
  })

  @recorder.grow(growth.value)
  text
}

// Does long work on another thread. On this one, it would delay the agents' lines past the ends of
// other operators' windows.
fn compute<R: Copy + Owned, E: Copy>(work: pure fn() -> R fails E) -> R {
  cores.compute(work) else fail listener.EndReason.aborted  // The session has been canceled.
}

// Fails if the operator's next window fills up, and it still hasn't taken the text after
// `max_stall`. `also_kept` is how much else is waiting to be sent.
fn send(edit connection: listener.Connection, id: OperatorId, text: Str, also_kept: Size = 0) {
  hub.reserve_room(id, text.size + also_kept)
  tasks.cancel_when(
    () => {
      connection.send(text)
      connection.flush()
    },
    () => {
      is_full = hub.signal_for(id)
        .wait_until(forever, () => shared_state.read(Hub, state => state.is_full(id)))
      if is_full and tasks.sleep(max_stall) is :woke {
        Log.line("disconnecting an operator who fell too far behind")
      }
    },
  )
  hub.reserve_room(id, also_kept)
  connection.mark_idle()
}
