// Unfinished lines, and where a pause cuts them into pieces.
import server/scenarios { close, main_host, wait, write_bytes }
import ../helpers { unescape }
import ../main { with_server, with_window }
import ./clients { connect_agents, receive, receive_all, send, separate_reports, stall_agents }

with scenarios

// The euro sign is E2 82 AC.
table Byte   | value: u8 {
  letter     | 'a'
  backslash  | '\\'
  cr         | '\r'
  lf         | '\n'
  euro_start | 0xe2
  euro_rest  | 0x82
  invalid    | 0xff
}

table Gap | length: Duration {
  no_gap  | 0s
  short   | 1990ms
  long    | 2010ms
}

// A node sends a byte, and then nothing for a while.
type Keystroke { byte: Byte, gap: Gap, finds_broker_held_up: Bool }
type Keystrokes = List<Keystroke> where it.size <= 10

fn Keystroke.play(self) {
  if @finds_broker_held_up {
    main_host().pause(3s)
    wait(2900ms)
  }

  _ = write_bytes("n1", [@byte.value], 0s)
  if @finds_broker_held_up { wait(100ms) }
  wait(@gap.length + 2ms)
}

// A row's text, without its escapes. A piece is cut, and the end of a line isn't.
data Shown { bytes: List<u8>, is_cut: Bool }

// What an operator should have read once the node has sent this, and then perhaps closed.
fn owed_for(keystrokes: [Keystroke], closes: Bool) -> List<Shown> {
  var owed = List<Shown>(), waiting = List<u8>()
  for keystroke in keystrokes {
    if keystroke.byte is :lf {
      owed.push(line_of(replace(edit waiting, [])))
    } else {
      waiting.push(keystroke.byte.value)
    }

    if keystroke.gap is not :long { continue }
    kept = match waiting {
      [.., '\r'] | [.., 0xe2] => 1
      [.., 0xe2, 0x82] => 2
      else => 0
    }

    if waiting.size > kept {
      owed.push(Shown { bytes: copy waiting[..waiting.size - kept], is_cut: true })
      waiting = copy waiting.last_items(kept)
    }
  }

  if closes and not waiting.is_empty() { owed.push(line_of(waiting)) }
  owed
}

fn line_of(bytes: [u8]) -> Shown {
  Shown { bytes: copy (bytes.strip_suffix("\r") else bytes), is_cut: false }
}

fn shown_in(reports: Str) -> List<Shown> {
  reports.lines().flat_map(row => {
    (times, text) = (row.strip_prefix("line 1 n1 x") else return List<Shown>()).cut(' ')
    escaped = text else panic("no text")
    is_cut = escaped.replace(`\\`, "").ends_with(`\`)
    bytes = unescape(if is_cut { escaped[..escaped.size - 1] } else { escaped })
    List.filled(times.to_int() else panic("no count"), Shown { bytes, is_cut })
  })
}

test "a line that arrives in pieces is whole, and a node's last words need no newline" {
  with_server(() => {
    _ = send("ann", "watch n1\n")
    _ = send("n1", "node n1\nlog")
    wait(1900ms)
    _ = send("n1", "in\r\nKernel pan")
    close("n1")
    expect receive("ann") == "line 1 n1 x1 login\nline 1 n1 x1 Kernel pan\nend\n"
  })
}

test "a line is cut at a long pause, and not at several short ones" {
  with_window("300ms", () => {
    _ = send("ann", "watch n1\n")
    _ = send("n1", "node n1\nChecking disk", 3s)
    _ = send("n1", " ok\n")
    expect receive_all("ann") == separate_reports([`Checking disk\`, " ok"])
    for part in ["a", "b", "c", "d\n"] { _ = send("n1", part, 1s) }

    expect receive_all("ann") == separate_reports(["abcd"])
  })
}

test "prompts fold, and the node with another prompt is different" {
  with_server(() => {
    _ = send("ann", "watch n[01-64]\n")
    for i in 1..=64 {
      prompt = if i == 42 { "Give root password: " } else { "login: " }
      _ = send("n{i}", "node n{i.zero_pad(2)}\n{prompt}", 0s)
    }

    rows = send("ann", "", 4s).lines().map(row => Text(row))
    expect rows.first_items(2).sorted()
      == [`line 1 n42 x1 Give root password: \`, `line 63 n[01-41,43-64] x1 login: \`]
    expect rows[2..] == ["different 1 n42", "end"]
    expect receive_all("ann") == ""
  })
}

test "a node that keeps showing progress with CRs alone is silent until its line ends" {
  with_window("1h", () => {
    connect_agents(["n1"])
    _ = send("ann", "watch n1\nmark\n")
    for percent in 1..=4 { _ = send("n1", "\r{percent}%", 1s) }

    expect send("ann", "summary\n") == "summary\nsilent 1 n1\nend\n"
    _ = send("n1", "\n")
    report = `line 1 n1 x1 \x0d1%\x0d2%\x0d3%\x0d4%` + "\nend\n"
    expect send("ann", "summary\n") == "{report}summary\n{report}"
  })
}

test "a final CR and an incomplete character wait for what follows a pause" {
  with_window("300ms", () => {
    _ = send("ann", "watch n1\n")
    _ = send("n1", "node n1\nabc\r", 3s)
    _ = send("n1", "\n")
    expect receive_all("ann") == separate_reports([`abc\`, ""])
    _ = write_bytes("n1", ['c', 'a', 'f', 0xc3], 3s)
    _ = write_bytes("n1", [0xa9, '\n'], 0s)
    expect receive_all("ann") == separate_reports([`caf\`, "é"])
  })
}

test "a line isn't cut if its rest arrived while the broker was held up" {
  with_window("300ms", () => {
    _ = send("ann", "watch n1\n")
    _ = send("n1", "node n1\nabc", 500ms)
    simulate(only: [], () => {
      main_host().pause(3s)
      wait(500ms)
      _ = send("n1", "def\n", 0s)
      expect receive_all("ann") == separate_reports(["abcdef"])
    })
  })
}

test "a line isn't cut if its rest arrived while its agent was being slowed" {
  with_server(() => {
    _ = send("ann", "watch n3\n")
    earlier = each("", "Oops\n")
    stall_agents()
    _ = send("n3", "node n3\n{earlier}abc", each(1s, 3s))
    _ = send("n3", "def\n", 5s)
    expect receive_all("ann").replace("end\n", "").replace("line 1 n3 x1 ", "")
      == "{earlier}abcdef\n"
  })
}

test "wherever the pauses fall, a line is cut at just the long ones, and its pieces join up" (
  keystrokes: Keystrokes,
  closes: Bool,
) {
  with_window("300ms", () => {
    _ = send("ann", "watch n1\n")
    connect_agents(["n1"])
    for keystroke in keystrokes { keystroke.play() }

    if closes { close("n1") } else { _ = send("n1", "\n") }
    shown = shown_in(receive_all("ann"))
    ending = Keystroke { byte: :lf, gap: :no_gap, finds_broker_held_up: false }
    expect shown == owed_for(if closes { keystrokes } else { keystrokes + [ending] }, closes)

    // This doesn't depend on the rule for cutting. A connection's end also ends its line.
    joined = shown.flat_map(text => if text.is_cut { text.bytes } else { text.bytes + ['\n'] })
    sent = keystrokes.map(keystroke => keystroke.byte.value)
    is_ended = not closes or (joined.ends_with("\n") and not sent.ends_with("\n"))
    expect joined == concat([sent, if is_ended { "\n" } else { "" }]).replace("\r\n", "\n")
  })
}
