// A scene runs the real main on a simulated network and clock, so a wait takes no time and a race
// can be repeated. The scenes of starting and stopping are here, and the others are in src/scenes/.
import net
import tasks
import server/scenarios {
  checkpoint, close, main_host, send_sigterm, start, wait, write_bytes, write_bytes_until,
}
import ./helpers { unescape }
import ./noise
import ./selection
import ./scenes/clients {
  connect_agents, no_record, one_report, receive, receive_all, say, send, send_large_report,
  separate_reports, stall_agents, window_of_lines,
}

with scenarios

const settings: List<Str> = ["--listen", "127.0.0.1:8090", "--racks", "racks.txt"]

pub fn with_server(scenario: fn()) { with_window("1s", scenario) }

pub fn with_window(window: Str, scenario: fn()) {
  scenarios.run(
    main,
    settings: settings + ["--window", window],
    files: [("racks.txt", "rack1 n[1-2]\nrack2 n[3-4]\n")],
    scenario,
  )
}

test "a line that arrives in pieces is whole, and a node's last words need no newline" {
  with_server(() => {
    _ = send("ann", "watch n1\n")
    _ = send("n1", "node n1\nlog")
    wait(1900ms)
    _ = send("n1", "in\r\nKernel pan")
    close("n1")
    expect receive("ann") == "line 1 n1 x1 login\nline 1 n1 x1 Kernel pan\nend\n"
  })
}

test "a hung node's last words are shown after 2 s, and before those of its next boot" {
  with_window("300ms", () => {
    _ = send("ann", "watch n[1-3]\n")
    _ = send("before", "node n3\nKernel panic", 0s)
    expect send("ann", "", 2290ms) == ""
    expect send("ann", "", 20ms) == "line 1 n3 x1 Kernel panic\\\nsilent 2 n[1-2]\nend\n"
    wait(1600ms)
    _ = send("after", "node n3\nBooting\n")
    expect receive("ann") == "line 1 n3 x1 Booting\nsilent 2 n[1-2]\nend\n"
    close("before")
    expect receive_all("ann") == ""
  })
}

test "prompts fold, and the node with another prompt is different" {
  with_server(() => {
    _ = send("ann", "watch n[01-64]\n")
    for i in 1..=64 {
      prompt = if i == 42 { "Give root password: " } else { "login: " }
      _ = send("n{i}", "node n{i.zero_pad(2)}\n{prompt}", 0s)
    }

    rows = send("ann", "", 4s).lines().map(row => Text(row))
    expect rows.first_items(2).sorted()
      == [`line 1 n42 x1 Give root password: \`, `line 63 n[01-41,43-64] x1 login: \`]
    expect rows[2..] == ["different 1 n42", "end"]
    expect receive_all("ann") == ""
  })
}

test "a line is cut at a long pause, and not at several short ones" {
  with_window("300ms", () => {
    _ = send("ann", "watch n1\n")
    _ = send("n1", "node n1\nChecking disk", 3s)
    _ = send("n1", " ok\n")
    expect receive_all("ann") == separate_reports([`Checking disk\`, " ok"])
    for part in ["a", "b", "c", "d\n"] { _ = send("n1", part, 1s) }

    expect receive_all("ann") == separate_reports(["abcd"])
  })
}

test "a node that keeps showing progress with CRs alone is silent until its line ends" {
  with_window("1h", () => {
    connect_agents(["n1"])
    _ = send("ann", "watch n1\nmark\n")
    for percent in 1..=4 { _ = send("n1", "\r{percent}%", 1s) }

    expect send("ann", "summary\n") == "summary\nsilent 1 n1\nend\n"
    _ = send("n1", "\n")
    report = `line 1 n1 x1 \x0d1%\x0d2%\x0d3%\x0d4%` + "\nend\n"
    expect send("ann", "summary\n") == "{report}summary\n{report}"
  })
}

test "a final CR and an incomplete character wait for what follows a pause" {
  with_window("300ms", () => {
    _ = send("ann", "watch n1\n")
    _ = send("n1", "node n1\nabc\r", 3s)
    _ = send("n1", "\n")
    expect receive_all("ann") == separate_reports([`abc\`, ""])
    _ = write_bytes("n1", ['c', 'a', 'f', 0xc3], 3s)
    _ = write_bytes("n1", [0xa9, '\n'], 0s)
    expect receive_all("ann") == separate_reports([`caf\`, "é"])
  })
}

test "a line isn't cut if its rest arrived while the broker was held up" {
  with_window("300ms", () => {
    _ = send("ann", "watch n1\n")
    _ = send("n1", "node n1\nabc", 500ms)
    simulate(only: [], () => {
      main_host().pause(3s)
      wait(500ms)
      _ = send("n1", "def\n", 0s)
      expect receive_all("ann") == separate_reports(["abcdef"])
    })
  })
}

// The euro sign is E2 82 AC.
table Byte   | value: u8 {
  letter     | 'a'
  backslash  | '\\'
  cr         | '\r'
  lf         | '\n'
  euro_start | 0xe2
  euro_rest  | 0x82
  invalid    | 0xff
}

table Gap | length: Duration {
  no_gap  | 0s
  short   | 1990ms
  long    | 2010ms
}

// A node sends a byte, and then nothing for a while.
type Keystroke { byte: Byte, gap: Gap, finds_broker_held_up: Bool }
type Keystrokes = List<Keystroke> where it.size <= 10

fn Keystroke.play(self) {
  if @finds_broker_held_up {
    main_host().pause(3s)
    wait(2900ms)
  }

  _ = write_bytes("n1", [@byte.value], 0s)
  if @finds_broker_held_up { wait(100ms) }
  wait(@gap.length + 2ms)
}

// A row's text, without its escapes. A piece is cut, and the end of a line isn't.
data Shown { bytes: List<u8>, is_cut: Bool }

// What an operator should have read once the node has sent this, and then perhaps closed.
fn owed_for(keystrokes: [Keystroke], closes: Bool) -> List<Shown> {
  var owed = List<Shown>(), waiting = List<u8>()
  for keystroke in keystrokes {
    if keystroke.byte is :lf {
      owed.push(line_of(replace(edit waiting, [])))
    } else {
      waiting.push(keystroke.byte.value)
    }

    if keystroke.gap is not :long { continue }
    kept = match waiting {
      [.., '\r'] | [.., 0xe2] => 1
      [.., 0xe2, 0x82] => 2
      else => 0
    }

    if waiting.size > kept {
      owed.push(Shown { bytes: copy waiting[..waiting.size - kept], is_cut: true })
      waiting = copy waiting.last_items(kept)
    }
  }

  if closes and not waiting.is_empty() { owed.push(line_of(waiting)) }
  owed
}

fn line_of(bytes: [u8]) -> Shown {
  Shown { bytes: copy (bytes.strip_suffix("\r") else bytes), is_cut: false }
}

fn shown_in(reports: Str) -> List<Shown> {
  reports.lines().flat_map(row => {
    (times, text) = (row.strip_prefix("line 1 n1 x") else return List<Shown>()).cut(' ')
    escaped = text else panic("no text")
    is_cut = escaped.replace(`\\`, "").ends_with(`\`)
    bytes = unescape(if is_cut { escaped[..escaped.size - 1] } else { escaped })
    List.filled(times.to_int() else panic("no count"), Shown { bytes, is_cut })
  })
}

test "wherever the pauses fall, a line is cut at just the long ones, and its pieces join up" (
  keystrokes: Keystrokes,
  closes: Bool,
) {
  with_window("300ms", () => {
    _ = send("ann", "watch n1\n")
    connect_agents(["n1"])
    for keystroke in keystrokes { keystroke.play() }

    if closes { close("n1") } else { _ = send("n1", "\n") }
    shown = shown_in(receive_all("ann"))
    ending = Keystroke { byte: :lf, gap: :no_gap, finds_broker_held_up: false }
    expect shown == owed_for(if closes { keystrokes } else { keystrokes + [ending] }, closes)

    // This doesn't depend on the rule for cutting. A connection's end also ends its line.
    joined = shown.flat_map(text => if text.is_cut { text.bytes } else { text.bytes + ['\n'] })
    sent = keystrokes.map(keystroke => keystroke.byte.value)
    is_ended = not closes or (joined.ends_with("\n") and not sent.ends_with("\n"))
    expect joined == concat([sent, if is_ended { "\n" } else { "" }]).replace("\r\n", "\n")
  })
}

test "a connection that keeps adding to a line doesn't delay its node's next connection" {
  with_server(() => {
    _ = send("ann", "watch n1\n")
    _ = send("before", "node n1\n.", 1s)
    _ = send("after", "node n1\nup\n", 0s)
    for _ in 0..110 { _ = send("before", ".") }

    expect send("ann", "") == separate_reports(["up"])
  })
}

test "a rebooted node can connect again while its old connection lingers" {
  with_server(() => {
    _ = send("ann", "watch n1\n")
    _ = send("before", "node n1\ndown\n")
    _ = send("after", "node n1\nup\n")
    expect receive("ann") == "line 1 n1 x1 down\nline 1 n1 x1 up\nend\n"
  })
}

test "connections that follow one another keep their order while the broker is held up" {
  with_server(() => {
    _ = send("ann", "watch n1\n")
    simulate(only: [], () => {
      main_host().pause(500ms)
      for output in ["a\n", "b\n", "c\n"] { say("n1", output) }
      expect receive("ann") == "line 1 n1 x1 a\nline 1 n1 x1 b\nline 1 n1 x1 c\nend\n"
    })
  })
}

test "a node's last words come before the lines of its next connection" {
  with_server(() => {
    _ = send("ann", "watch n1\n")
    simulate(only: [], () => {
      main_host().pause(each(0s, 500ms))
      say("n1", "Kernel pan")
      say("n1", "Booting\n")
      expect receive("ann") == "line 1 n1 x1 Kernel pan\nline 1 n1 x1 Booting\nend\n"
    })
  })
}

test "nodes that report each step on a new connection are folded, and none is different" {
  with_server(() => {
    _ = send("ann", "watch n[1-20]\n")
    main_host().pause(500ms)
    for node in 1..=20 {
      for step in 1..=3 { say("n{node}", "step {step}\n") }
    }

    expect receive("ann")
      == [1, 2, 3].map(step => "line 20 n[1-20] x1 step {step}\n").join("") + "end\n"
  })
}

test "a lingering connection and a silent stranger don't delay a node's new lines" {
  with_server(() => {
    _ = send("ann", "watch n1\n")
    _ = send("before", "node n1\ndown\n")
    _ = send("stranger", each("", "node n"))
    _ = send("after", "node n1\nup\n")
    expect send("ann", "", 1s) == "line 1 n1 x1 down\nline 1 n1 x1 up\nend\n"

    _ = send("later", "node n1\nagain\n", 0s)
    expect send("ann", "", 1005ms) == "line 1 n1 x1 again\nend\n"
  })
}

// A connection of n1 or n2, or of a stranger who never finishes a first line.
type Caller = n1 | n2 | stranger
type Visit { caller: Caller, has_two_lines: Bool, ending: Ending, finds_broker_held_up: Bool }
type Ending = closes | closes_mid_line | lingers
type Visits = List<Visit> where it.size <= 6

// Makes the connection, and returns the lines that it sent. No other visit has the same ones.
fn Visit.play(self, number: Int) -> List<Text> {
  if @finds_broker_held_up { main_host().pause(100ms) }
  lines = List.filled_by(if @has_two_lines { 2 } else { 1 }, i => "{number}.{i}")
  first_line = if @caller is :stranger { "node n" } else { "node {@caller.name}\n" }
  output = lines.join("\n") + if @ending is :closes_mid_line { "" } else { "\n" }
  _ = send(
    "visit-{number}",
    if @caller is :stranger { first_line } else { first_line + output },
    0s,
  )
  if @ending is not :lingers { close("visit-{number}") }
  if @caller is :stranger { [] } else { lines }
}

test "however nodes come and go, no line is lost or overtakes a connection that had ended" (
  visits: Visits,
) {
  with_server(() => {
    _ = send("ann", "watch n[1-2]\n")
    var sent = List<List<Text>>()
    reports = simulate(only: [], () => {
      for number, visit in visits { sent.push(visit.play(number)) }
      receive_all("ann")
    })

    for node in [Caller.n1, Caller.n2] {
      var unread = reports.lines().filter_map(row => {
        if row.strip_prefix("line 1 {node.name} x1 ") is some(line) { Text(line) } else { none }
      })

      for number, visit in visits {
        if visit.caller != node { continue }
        lines = sent[number]
        expect unread.filter(line => lines.has(line)) == lines
        if visit.ending is not :lingers { expect unread.first_items(lines.size) == lines }
        unread.retain(line => not lines.has(line))
      }

      expect unread.is_empty()
    }
  })
}

test "the broker doesn't start with a bad racks file" {
  scenarios.run(
    main,
    autostart: false,
    settings: settings,
    files: [("racks.txt", "a n1\nb\n")],
    () => {
      since = checkpoint()
      start([])
      expect since.exit_codes() == [2]
      expect since.was_logged("line 2 of")
    },
  )
}

test "a racks file that can't be read stops the broker with 1, and a bad option with 2" {
  (option, value, code) =
    each(("--racks", "missing.txt", 1), ("--racks", "racks.txt", 1), ("--window", "soon", 2))
  not_utf8 = concat(["rack1 n1 # ", [0xff], "\n"])
  scenarios.run(
    main,
    autostart: false,
    settings: ["--listen", "127.0.0.1:8090", option, value],
    files: [("racks.txt", not_utf8[..])],
    () => {
      since = checkpoint()
      start([])
      expect since.exit_codes() == [code]
      expect not since.output().contains("listening on")
    },
  )
}

test "a shutdown reports the open window, and waits for nobody" {
  with_server(() => {
    _ = send("ann", "watch n1\n")
    _ = send("n1", "node n1\nup\n")
    _ = send("n2", "node n2\nlogin: ")
    since = checkpoint()
    send_sigterm()
    expect since.exit_codes() == [0]
    expect checkpoint().at - since.at < 500
    expect receive("ann") == "line 1 n1 x1 up\nend\nbye\n"
  })
}

test "a shutdown doesn't report what's still held of an unfinished line" {
  with_window("1h", () => {
    _ = send("ann", "watch n[1-2]\n")
    _ = send("n1", "node n1\nup\n")
    _ = send("n2", "node n2\nlogin: ", 500ms)
    since = checkpoint()
    send_sigterm()
    expect since.exit_codes() == [0]
    expect receive("ann") == "line 1 n1 x1 up\nsilent 1 n2\nend\nbye\n"
  })
}

// An empty line counts for 65 bytes, so this is one and a half windows.
const flood_size = 1_550_000

// Adds up the counts of the empty lines that an operator gets, until it has the flood's.
fn count_flood(operator: Str) -> Int {
  count_empty_lines(
    write_bytes_until(operator, "", 60s, reply => count_empty_lines(reply.bytes()) >= flood_size)
      .bytes()
  )
}

fn count_empty_lines(reports: [u8]) -> Int {
  reports.utf8_lossy().lines().sum(row => match row.words().list() {
    ["line", "1", "n1", times] => times[1..].to_int() else panic("no count")
    else => 0
  })
}

test "an operator who stops reading is cut off in a flood, and the others lose nothing" {
  with_server(() => {
    connect_agents(["n1"])
    _ = send("stuck", "watch n[1-2]\n")
    _ = send("ann", "watch n1\n")
    _ = send("bob", "watch n3\n")
    _ = send_large_report("n2")
    wait(2s)
    since = checkpoint()
    _ = tasks.all(
      () => send("n1", "\n".repeat(flood_size)),
      () => {
        // While n1 is held up, other nodes aren't.
        wait(1s)
        _ = send("n3", "node n3\nup\n")
        expect receive("bob") == "line 1 n3 x1 up\nend\n"
        expect not since.was_logged("fell too far behind")
      },
    )

    expect count_flood("ann") == flood_size
    expect checkpoint().at - since.at < 8000
    expect since.was_logged("fell too far behind")
    rest = write_bytes_until("stuck", "", 5s, _ => false)
    expect rest.is_closed()
    expect not rest.bytes().ends_with("end\n")
  })
}

test "an operator who holds up a flood for under 5 s loses nothing, and its agents then go on" {
  with_server(() => {
    _ = send("ann", "watch n1\n")
    report = send_large_report("n1")
    wait(2s)
    _ = send("n1", "\n".repeat(window_of_lines))
    _ = send("n1", "up\n")
    wait(4500ms)
    reports = receive_all("ann")
    expect reports.starts_with(report)
    expect count_empty_lines(reports) == window_of_lines
    expect reports.ends_with("line 1 n1 x1 up\nend\n")
  })
}

test "a node's connections keep their order while its agents are slowed" {
  with_server(() => {
    _ = send("ann", "watch n1\n")
    stall_agents("n[1-2]", flooder: "n2")
    for output in ["a\n", "b\n", "c\n", "d\ne", "f\n"] { say("n1", output) }

    expect receive("ann") == ""
    expect send("ann", "", 5s)
      == ["a", "b", "c", "d", "e", "f"].map(line => "line 1 n1 x1 {line}\n").join("") + "end\n"
  })
}

test "a node that the broker is holding back isn't called silent" {
  with_server(() => {
    _ = send("ann", "watch n[3-5]\n")
    stall_agents()
    _ = send("n3", "node n3\nECC error\n")
    _ = send("n4", "node n4\nup\n")
    expect receive("ann") == "line 1 n4 x1 up\nsilent 1 n5\nunsure 1 n3\nend\n"
    expect send("ann", "", 5s) == "line 1 n3 x1 ECC error\nsilent 2 n[4-5]\nend\n"
  })
}

test "a node that the broker is holding back is listed as unsure, after the silent ones" {
  with_window("300ms", () => {
    stall_agents("n[1-2]")
    _ = send("ann", "watch n[2-4]\n")
    _ = send("n2", "node n2\nECC error\n")
    _ = send("n3", "node n3\nReady\n")
    expect receive("ann") == "line 1 n3 x1 Ready\nsilent 1 n4\nunsure 1 n2\nend\n"
    expect send("ann", "", 6s) == "line 1 n2 x1 ECC error\nsilent 2 n[3-4]\nend\n"
  })
}

test "a dead node is unsure in a window that filled up, and silent in the next" {
  with_window("20s", () => {
    _ = send("ann", "watch n[1-2]\n")
    _ = send("n1", "node n1\n" + "x\n".repeat(1_100_000))
    first = receive("ann")
    count = first.split(' ').get(3)?.trim_prefix("x").to_int() else panic("no count")
    expect first == "line 1 n1 x{count} x\nunsure 1 n2\nend\n"
    expect send("ann", "", 21s) == "line 1 n1 x{1_100_000 - count} x\nsilent 1 n2\nend\n"
  })
}

// How n3 behaves while agents are held up.
type Output = nothing | line | line_and_close | last_words | prompt | two_connections

test "in a stall, a node is silent if it has sent nothing that's still owed, or else unsure" {
  with_server(() => {
    output = each(Output.all)
    joins_late = each(false, true)
    stall_agents()
    if not joins_late { _ = send("ann", "watch n[2-4]\n") }
    match output {
      :nothing => {}
      :line => _ = send("n3", "node n3\na\n")
      :line_and_close => say("n3", "a\n")
      :last_words => say("n3", "a")
      :prompt => _ = send("n3", "node n3\na", 2s)
      :two_connections => for _ in 0..2 { say("n3", "a\n") }
    }

    wait(100ms)
    if joins_late { _ = send("ann", "watch n[2-4]\n") }
    _ = send("n4", "node n4\nup\n")
    rows = if output is :nothing { "silent 2 n[2-3]" } else { "silent 1 n2\nunsure 1 n3" }
    closing_command = each("", "watch n[2-4]\n")
    expect send("ann", closing_command, 2s).starts_with("line 1 n4 x1 up\n{rows}\nend\n")

    // Once its lines have been reported, it can be silent again.
    wait(5s)
    expect receive("ann").starts_with("line 1 n3 ") == (output is not :nothing)
    _ = send("n4", "up\n")
    expect receive("ann") == "line 1 n4 x1 up\nsilent 2 n[2-3]\nend\n"
  })
}

test "last words come before a boot that's over 2 s later, whatever is holding the broker up" {
  with_server(() => {
    _ = send("ann", "watch n3\n")
    delay = each("nothing", "a pause", "a stall")
    earlier = each("", "Oops\n")
    if delay == "a stall" { stall_agents() }
    _ = send("before", "node n3\n{earlier}Kernel panic", 500ms)
    reports = simulate(only: [], () => {
      if delay == "a pause" { main_host().pause(3s) }
      wait(1600ms)
      _ = send("after", "node n3\nBooting\n", 0s)
      wait(5s)
      receive_all("ann")
    })

    expect reports.replace("end\n", "").replace("line 1 n3 x1 ", "")
      == "{earlier}Kernel panic\\\nBooting\n"
  })
}

test "a line isn't cut if its rest arrived while its agent was being slowed" {
  with_server(() => {
    _ = send("ann", "watch n3\n")
    earlier = each("", "Oops\n")
    stall_agents()
    _ = send("n3", "node n3\n{earlier}abc", each(1s, 3s))
    _ = send("n3", "def\n", 5s)
    expect receive_all("ann").replace("end\n", "").replace("line 1 n3 x1 ", "")
      == "{earlier}abcdef\n"
  })
}

test "an operator who pauses without holding anyone up loses nothing" {
  with_server(() => {
    _ = send("ann", "watch n1\n")
    report = send_large_report("n1")
    wait(20s)
    _ = send("n1", "up\n")
    wait(20s)
    expect receive("ann") == "{report}line 1 n1 x1 up\nend\n"
  })
}

// In these two, the window closes after 1 s, and the operator's 60 s start then.
test "an operator who reads nothing of a report for just under 60 s still gets it" {
  with_server(() => {
    _ = send("ann", "watch n1\n")
    report = send_large_report("n1")
    wait(60s)
    reply = write_bytes_until("ann", "", 5s, _ => false)
    expect reply.bytes() == report
    expect not reply.is_closed()
  })
}

test "an operator who reads nothing of a report for 60 s is cut off, and the others aren't" {
  with_server(() => {
    _ = send("bob", "watch n1\n")
    _ = send("stuck", "watch n1\n")
    report = send_large_report("n1")
    expect receive("bob") == report
    wait(61s)
    rest = write_bytes_until("stuck", "", 5s, _ => false)
    expect rest.is_closed()
    expect report.bytes.starts_with(rest.bytes()) and rest.bytes().size < report.size

    _ = send("n1", "up\n")
    expect receive("bob") == "line 1 n1 x1 up\nend\n"
  })
}

test "masked lines fold, and another operator still reads them as they were sent" {
  with_window("300ms", () => {
    connect_agents(["n1", "n2", "n3"])
    for operator in ["ann", "bob"] { _ = send(operator, "watch n[1-3]\n") }

    expect send("ann", "mask time,name\n") == "masking time,name\n"
    lines: List<Str> = [
      "[    1.000001] Hostname set to n1",
      "[   12.5] Hostname set to n2",
      "[    1.000003] Hostname set to n1",
    ]
    _ = simulate(only: [], () => tasks.map_index(3, i => send("n{i + 1}", "{lines[i]}\n")))

    masked = receive("ann").lines().map(row => Text(row))
    expect masked.first_items(2).sorted() == [
      `line 1 n3 x1 \{time} Hostname set to n1`,
      `line 2 n[1-2] x1 \{time} Hostname set to \{name}`,
    ]
    expect masked[2..] == ["different 1 n3", "end"]
    expect receive("bob").lines().map(row => Text(row)).sorted()
      == ["end"] + List.filled_by(3, i => "line 1 n{i + 1} x1 {lines[i]}")
  })
}

test "a mask goes by what the node sent, in a line or in a piece" {
  with_window("300ms", () => {
    connect_agents(["n1", "x1b"])
    _ = send("ann", "watch n1,x1b\nmask time,name\n")
    for (sent, rest_of_row) in [
      ("n1 n10 an1 N1 n1-ib0 (n1)\n", `x1 \{name} n10 an1 N1 \{name}-ib0 (\{name})`),
      ("\\\{name} \\\{time}\n", `x1 \\{name} \\{time}`),
      ("\x1bn1\n", `x1 \x1b\{name}`),
      ("[  OK  ] at [1.5]\n", "x1 [  OK  ] at [1.5]"),
      ("[12] up\n", "x1 [12] up"),
      (" [1.5] up\n", "x1  [1.5] up"),
      ("[1.0] retry\n[2.0] retry\n", `x2 \{time} retry`),
      ("n1 login: ", `x1 \{name} login: \`),
    ] {
      _ = send("n1", sent)
      expect send("ann", "", 3s) == "line 1 n1 {rest_of_row}\nsilent 1 x1b\nend\n"
    }

    _ = send("x1b", "\x1b\n")
    expect receive("ann") == "line 1 x1b x1 \\x1b\nsilent 1 n1\nend\n"
  })
}

test "a name or a timestamp straight after a color code or a CR isn't masked" {
  with_window("1h", () => {
    // A named connection can't end its input and go on reading.
    operator = net.connect("127.0.0.1", 8090)
    operator.add("watch n1\nmask time,name\n".bytes)
    wait(10ms)
    _ = send("n1", "node n1\n\x1b[1mn1\n\r[1.5] n1\n")
    _ = Net.shutdown(operator)
    var reply = List<u8>()
    while operator.next() is some(bytes) { reply.extend(bytes) }

    expect reply.utf8_lossy()
      == "watching 1 n1\nmasking time,name\n" + one_report([`\x1b[1mn1`, `\x0d[1.5] \{name}`])
  })
}

const bad_mask = "error a mask is `time`, `name`, `time,name` or `none`\n"

test "a new mask first reports the open window, and lasts through a new selection" {
  with_window("20s", () => {
    _ = send("ann", "watch n1\n")
    _ = send("n1", "node n1\n[1.0] n1 up\n")
    expect send("ann", "mask name\n") == "line 1 n1 x1 [1.0] n1 up\nend\nmasking name\n"
    expect send("ann", "watch n[1-2]\n") == "watching 2 n[1-2]\n"
    _ = send("n1", "[2.0] n1 up\n")
    expect send("ann", each("mask color\n", "mask\n", "mask time name\n")) == bad_mask
    expect send("ann", "mask none\n")
      == "line 1 n1 x1 [2.0] \\\{name} up\nsilent 1 n2\nend\nmasking none\n"
  })
}

const too_many_records = "error too many operators have records\n"
const outgrown = "error the record grew too large, and was dropped\n"

test "a summary has all the lines since the mark, so a node that was only late isn't different" {
  with_window("300ms", () => {
    _ = send("ann", "watch n[1-6]\n")
    _ = send("n6", "node n6\nOld\n")
    expect send("ann", "mark\n") == "line 1 n6 x1 Old\nsilent 5 n[1-5]\nend\nmarked\n"
    for n in 1..=3 { _ = send("n{n}", "node n{n}\nBooting\nReady\n", 1s) }

    _ = send("n4", "node n4\nBooting\nECC error\nECC error\nReady\n", 1s)
    _ = send("n5", "node n5\nBooting\n", 1s)
    expect receive("ann").count("end\n") == 5

    start = "summary\nline 5 n[1-5] x1 Booting\nline 1 n4 x2 ECC error\n"
    expect send("ann", "summary\n")
      == "{start}line 4 n[1-4] x1 Ready\ndifferent 2 n[4-5]\nsilent 1 n6\nend\n"

    _ = send("n5", "Ready\n")
    expect send("ann", "summary\n")
      == "line 1 n5 x1 Ready\nsilent 5 n[1-4,6]\nend\n"
        + "{start}line 5 n[1-5] x1 Ready\ndifferent 1 n4\nsilent 1 n6\nend\n"
  })
}

test "a record lasts through refused commands, and ends at an accepted `watch` or `mask`" {
  with_window("300ms", () => {
    connect_agents(["n1"])
    _ = send("ann", "watch n[1-2]\n")
    expect send("ann", "summary\n") == no_record
    expect send("ann", "mark\nsummary\n") == "marked\nsummary\nsilent 2 n[1-2]\nend\n"
    for _ in 0..2 { _ = send("n1", "tick\n", 1s) }

    expect receive("ann") == "line 1 n1 x1 tick\nsilent 1 n2\nend\n".repeat(2)
    for command in ["mask color", "watch n[", "mark now", "summary now"] {
      reply = send("ann", "{command}\n")
      expect reply.starts_with("error ") and reply.count("\n") == 1
    }

    expect send("ann", "summary\n") == "summary\nline 1 n1 x2 tick\nsilent 1 n2\nend\n"
    _ = send("ann", each("watch n1\n", "watch n[1-2]\n", "mask none\n"))
    expect send("ann", "summary\n") == no_record
  })
}

// Has this many other operators start records of n9.
fn start_records(count: Int) {
  for i in 0..count {
    expect send("operator-{i}", "watch n9\nmark\n") == "watching 1 n9\nmarked\n"
  }
}

test "a ninth operator can't have a record until one of the eight has ended" {
  with_window("300ms", () => {
    start_records(8)
    _ = send("ann", "watch n1\n")
    _ = send("n1", "node n1\nup\n")
    expect send("ann", "mark\nsummary\n") == too_many_records + no_record
    expect receive("ann") == "line 1 n1 x1 up\nend\n"
    expect send("operator-0", "mark\n") == "marked\n"
    expect send("ann", "mark\n") == too_many_records

    ending = each("", "watch n9\n", "mask none\n", "quit\n")
    if ending == "" { close("operator-0") } else { _ = send("operator-0", ending) }
    wait(10ms)
    expect send("ann", "mark\n") == "marked\n"
  })
}

test "of ten operators who mark at once, exactly eight get records" {
  with_window("20s", () => {
    for i in 0..10 { _ = send("operator-{i}", "watch n1\n") }

    _ = send("n1", "node n1\nup\n")
    replies = simulate(only: [], () => tasks.map_index(10, i => send("operator-{i}", "mark\n", 5s)))
    expect replies.count(reply => reply == "line 1 n1 x1 up\nend\nmarked\n") == 8
    expect replies.count(reply => reply == too_many_records) == 2
  })
}

test "a summary calls a node unsure while a flood is holding back its first line" {
  with_server(() => {
    _ = send("ann", "watch n[3-5]\nmark\n")
    stall_agents()
    _ = send("n3", "node n3\nECC error\n")
    expect send("ann", "summary\n") == "summary\nsilent 2 n[4-5]\nunsure 1 n3\nend\n"

    _ = send("n4", "node n4\nup\n")
    report = "line 1 n4 x1 up\nsilent 1 n5\nunsure 1 n3\nend\n"
    expect send("ann", "summary\n") == "{report}summary\n{report}"
    expect send("ann", "summary without ECC\n") == "summary without 0\n{report}"

    wait(6s)
    expect send("ann", "summary\n").ends_with("x1 ECC error\nsilent 1 n5\nend\n")
  })
}

test "a window that filled up is all in the summary, and makes nobody unsure afterward" {
  with_window("20s", () => {
    _ = send("ann", "watch n[1-2]\nmark\n")
    _ = send("n1", "node n1\n" + "x\n".repeat(1_100_000))
    expect receive("ann").ends_with("unsure 1 n2\nend\n")
    expect send("ann", "summary\n").ends_with("summary\nline 1 n1 x1100000 x\nsilent 1 n2\nend\n")
  })
}

// Has n1 send lines that are all different, and a little too much for a record. Returns their rows.
fn overflow_record() -> Text {
  lines = List.filled_by(48 * 128 + 1, i => "{i.zero_pad(8192 - 64)}\n")
  _ = send("n1", "node n1\n{lines.join("")}")
  lines.map(line => "line 1 n1 x1 {line}").join("")
}

test "a record that grows too large is dropped and gives up its place, and the reports go on" {
  with_window("300ms", () => {
    start_records(7)
    _ = send("ann", "watch n1\nmark\n")
    rows = overflow_record()
    expect receive("ann").replace("end\n", "") == rows
    expect send("ann", "summary\nsummary\n") == outgrown + outgrown

    expect send("bob", "watch n9\nmark\n") == "watching 1 n9\nmarked\n"
    expect send("ann", "mark\nsummary\n") == too_many_records + outgrown
    expect send("bob", "mask none\nsummary\n") == "masking none\n{no_record}"

    expect send("ann", "mark\n") == "marked\n"
    _ = send("n1", "up\n")
    expect receive("ann") == "line 1 n1 x1 up\nend\n"
    expect send("ann", "summary\n") == "summary\nline 1 n1 x1 up\nend\n"
  })
}

test "if the open window is too much for the record, `summary` is refused and leaves it open" {
  with_window("20s", () => {
    _ = send("ann", "watch n1\nmark\n")
    rows = overflow_record()
    expect send("ann", each("summary\n", "summary without 0\n"), 1s) == outgrown
    _ = send("n1", "up\n")
    expect send("ann", "", 25s) == "{rows}line 1 n1 x1 up\nend\n"
  })
}

test "a new mark isn't dropped for lines that were too much for the last one" {
  with_window("20s", () => {
    start_records(7)
    _ = send("ann", "watch n1\nmark\n")
    rows = overflow_record()
    expect send("ann", "mark\nsummary\n", 1s) == "{rows}end\nmarked\nsummary\nsilent 1 n1\nend\n"
    expect send("bob", "watch n9\nmark\n") == "watching 1 n9\n{too_many_records}"
  })
}

// Reads an operator's rows, and checks each summary against the reports since the last `marked`.
// Returns all the lines that the reports gave each of the nodes.
fn check_summaries(text: Str, nodes: [Str]) -> List<List<Text>> {
  no_lines = nodes.map(_ => List<Text>())
  var reported = no_lines, since_mark = copy no_lines, in_report = copy no_lines, is_summary = false
  for row in text.lines() {
    match row.split(' ').list() {
      ["marked"] => since_mark = copy no_lines
      ["summary"] => is_summary = true
      ["line", _, range, times, ..] => {
        line = row.split_n(' ', 5).get(4) else panic("no text")
        count = times[1..].to_int() else panic("no count")
        speakers = selection.parse(range) catch _ { panic("a label can't be read") }
        for i, node in nodes {
          if speakers.has(node) { in_report[i].grow_by(count, line) }
        }
      }
      ["end"] => {
        if is_summary {
          expect in_report == since_mark
        } else {
          for i, lines in in_report {
            reported[i].extend(lines)
            since_mark[i].extend(lines)
          }
        }

        in_report = copy no_lines
        is_summary = false
      }
      else => {}
    }
  }

  reported
}

test "while nodes publish and operators mark, each summary has just what the reports have given" {
  with_window("300ms", () => {
    nodes: List<Str> = ["n0", "n1"]
    connect_agents(nodes)
    _ = send("operator-0", "watch n[0-1]\nmask time\nmark\n")
    _ = send("operator-1", "watch n[0-1]\nmark\n")
    commands: List<Str> = ["summary", "summary", "mark", "summary"]
    steps = [0, 0, 1, 2]
    replies = simulate(only: [], () => tasks.map_index(4, i => {
      var text = ""
      for at, step in steps {
        if i < 2 {
          text.add(send("operator-{i}", "{commands[at]}\n", 0s))
        } else {
          _ = send(nodes[i - 2], "[{at}.0] step {step}\n", 0s)
        }
      }

      text
    }))

    for i in 0..2 {
      text = replies[i] + receive_all("operator-{i}") + send("operator-{i}", "summary\n")
      expect text.count("summary\n") == 4
      sent =
        List.filled_by(4, at => "{if i == 0 { `\{time}` } else { "[{at}.0]" }} step {steps[at]}")
      expect check_summaries(text, nodes) == [sent, sent]
    }
  })
}

// Has ann send these commands and `mark`, and read the reports of what n1, n2 and so on then send.
fn record_output(commands: Str, outputs: [Str]) {
  expect send("ann", "{commands}\nmark\n").ends_with("marked\n")
  for i, output in outputs { _ = send("n{i + 1}", "node n{i + 1}\n{output}") }

  expect receive("ann").ends_with("end\n")
}

test "nodes that start a boot again don't have it repeated, in a report or in a summary" {
  with_window("500ms", () => {
    nodes: List<Str> = ["n1", "n2", "n3", "n4", "n5", "n6", "n7"]
    steps = List.filled_by(8, i => "s{i + 1}")
    sent = List.filled_by(7, i => steps[..i + 1] + steps)
    _ = send("ann", "watch n[1-7]\nmark\n")
    for i, node in nodes { _ = send(node, "node {node}\n{sent[i].join("\n")}\n") }

    report = receive("ann")
    expect report.count("line ") == 15 and not report.contains("different")
    expect report.ends_with(steps.map(step => "line 7 n[1-7] x1 {step}\n").join("") + "end\n")
    expect check_summaries(report, nodes) == sent
    expect send("ann", "summary\n") == "summary\n{report}"
  })
}

test "without the noise, a summary finds the different node, and the next plain one is as before" {
  with_window("300ms", () => {
    between: List<Str> = ["", "audit: 17\n", "audit: 18\naudit: 18\n", "ECC error\n"]
    outputs = between.map(lines => "Booting\n{lines}Ready\n")
    record_output("watch n[1-5]", outputs.map(output => output[..]))
    plain = send("ann", "summary\n")
    expect plain.count("audit:") == 2 and not plain.contains("different")
    expect send("ann", "summary without audit:\n")
      == "summary without 3\nline 4 n[1-4] x1 Booting\nline 1 n4 x1 ECC error\n"
        + "line 4 n[1-4] x1 Ready\ndifferent 1 n4\nsilent 1 n5\nend\n"
    expect send("ann", "summary\n") == plain

    _ = send("n1", "audit: 19\n")
    expect receive("ann") == "line 1 n1 x1 audit: 19\nsilent 4 n[2-5]\nend\n"
  })
}

test "a text is looked for exactly, and not in the label, and a line is left out only once" {
  with_window("300ms", () => {
    lines: List<Str> = ["tick", "audit: 1", "tick", "Audit: 2", "eth0 up", "eth1 up"]
    record_output("watch n1", [lines.join("\n") + "\n"])
    expect send("ann", "summary without audit:|eth0 up\n")
      == "summary without 2\nline 1 n1 x2 tick\n{one_report(["Audit: 2", "eth1 up"])}"
    expect send("ann", "summary without eth.|n1|x1\n") == "summary without 0\n{one_report(lines)}"
    expect send("ann", "summary without audit|audit: 1\n")
      == "summary without 1\nline 1 n1 x2 tick\n{one_report(lines[3..])}"
  })
}

test "a text is looked for in the masked and escaped line" {
  with_window("300ms", () => {
    record_output("watch n1\nmask time,name", ["[1.0] n1 up\n[2.0] ready\n\x1b[0m\n"])
    expect send("ann", `summary without \{name} up|\x1b` + "\n")
      == "summary without 2\n{one_report([`\{time} ready`])}"
    expect send("ann", "summary without 1.0\n")
      == "summary without 0\n{one_report([`\{time} \{name} up`, `\{time} ready`, `\x1b[0m`])}"
  })
}

test "a text can match part of a mask or of an escape" {
  with_window("1h", () => {
    _ = send("ann", "watch n[1-3]\nmask name\nmark\n")
    _ = send("n1", "node n1\nn1 up\n")
    _ = send("n2", "node n2\n\x1b[0m\nReady\n")
    expect send("ann", "summary without name|x1b\n")
      == "line 1 n1 x1 \\\{name} up\nline 1 n2 x1 \\x1b[0m\nline 1 n2 x1 Ready\nsilent 1 n3\nend\n"
        + "summary without 2\nline 1 n2 x1 Ready\nnoise 1 n1\nsilent 1 n3\nend\n"
  })
}

test "the texts are the bytes after one space, up to the line's ending" {
  with_window("300ms", () => {
    record_output("watch n1", ["a\n a\na \nwithout \u{fffd}\n"])
    for (command, left_out) in [
      ("summary without  a\n", 1),
      ("summary without a \r\n", 1),
      ("summary without  \n", 3),
      (" summary  without without\n", 1),
    ] {
      expect send("ann", command).starts_with("summary without {left_out}\n")
    }

    not_utf8 = concat(["summary without ", List.filled(each(1, 200), u8(0xff)), "\n"])
    expect write_bytes("ann", not_utf8, 10ms).bytes().starts_with("summary without 0\n")
  })
}

test "each piece is judged alone" {
  with_window("300ms", () => {
    record_output("watch n1", ["up\naudit: 1"])
    wait(3s)
    _ = send("n1", "7\n", 1s)
    _ = receive("ann")
    expect send("ann", "summary without 17\n").starts_with("summary without 0\n")
    expect send("ann", "summary without audit: 1\\\n")
      == "summary without 1\n{one_report(["up", "7"])}"
  })
}

test "a refused `summary without` leaves the window open, and an accepted one reports all of it" {
  with_window("20s", () => {
    _ = send("ann", "watch n1\nmark\n")
    _ = send("n1", "node n1\nup\naudit: 1\n")
    for rest in ["", " ", "\ta", " a||b", " a|", " a{"|a".repeat(16)}", " {"a".repeat(201)}"] {
      expect send("ann", "summary without{rest}\n") == "error {noise.rule}\n"
    }

    expect send("ann", "summary with a\n") == "error send `summary` or `summary without TEXTS`\n"
    expect send("ann", "summary without audit\n")
      == "{one_report(["up", "audit: 1"])}summary without 1\n{one_report(["up"])}"
    expect send("ann", "watch n1\nsummary without audit\n") == "watching 1 n1\n{no_record}"
  })
}

test "a node that sent only noise is in a row of its own, and none of its lines is shown" {
  with_window("500ms", () => {
    only_noise = "audit: x\n".repeat(5)
    record_output("watch n[1-5]", [only_noise, "audit: x\nup\n", "up\n", "up\nECC error\n"])
    lines = "line 3 n[2-4] x1 up\nline 1 n4 x1 ECC error\n"
    expect send("ann", "summary without audit:\n")
      == "summary without 6\n{lines}different 1 n4\nnoise 1 n1\nsilent 1 n5\nend\n"
    expect send("ann", "summary\n")
      == "summary\nline 2 n[1-2] x1 audit: x\nline 1 n1 x4 audit: x\n{lines}silent 1 n5\nend\n"
  })
}

test "nodes that sent only noise make no majority, and may leave no line at all" {
  with_window("500ms", () => {
    record_output("watch n[1-5]", ["audit: x\n", "audit: x\n", "audit: x\n", "up\n", "up\n"])
    expect send("ann", "summary without audit:\n")
      == "summary without 3\nline 2 n[4-5] x1 up\nnoise 3 n[1-3]\nend\n"
    expect send("ann", "summary without audit:|up\n") == "summary without 5\nnoise 5 n[1-5]\nend\n"
  })
}

test "operators who ask at once each have only their own texts left out" {
  with_window("20s", () => {
    for i in 0..3 { _ = send("operator-{i}", "watch n1\nmark\n") }

    _ = send("n1", "node n1\na\nb\n")
    commands: List<Str> = ["summary without a\n", "summary without b\n", "summary\n"]
    replies =
      simulate(only: [], () => tasks.map_index(3, i => send("operator-{i}", commands[i], 0s)))
    both = one_report(["a", "b"])
    expect List.filled_by(3, i => replies[i] + receive_all("operator-{i}")) == [
      "{both}summary without 1\n{one_report(["b"])}",
      "{both}summary without 1\n{one_report(["a"])}",
      "{both}summary\n{both}",
    ]
  })
}
