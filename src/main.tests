// A scene runs the real main on a simulated network and clock, so a wait takes no time and a race
// can be repeated. The scenes of starting and stopping are here, and the others are in src/scenes/.
import server/scenarios { checkpoint, send_sigterm, start }
import ./scenes/clients { receive, send }

with scenarios

const settings: List<Str> = ["--listen", "127.0.0.1:8090", "--racks", "racks.txt"]

pub fn with_server(scenario: fn()) { with_window("1s", scenario) }

pub fn with_window(window: Str, scenario: fn()) {
  scenarios.run(
    main,
    settings: settings + ["--window", window],
    files: [("racks.txt", "rack1 n[1-2]\nrack2 n[3-4]\n")],
    scenario,
  )
}

test "the broker doesn't start with a bad racks file" {
  scenarios.run(
    main,
    autostart: false,
    settings: settings,
    files: [("racks.txt", "a n1\nb\n")],
    () => {
      since = checkpoint()
      start([])
      expect since.exit_codes() == [2]
      expect since.was_logged("line 2 of")
    },
  )
}

test "a racks file that can't be read stops the broker with 1, and a bad option with 2" {
  (option, value, code) =
    each(("--racks", "missing.txt", 1), ("--racks", "racks.txt", 1), ("--window", "soon", 2))
  not_utf8 = concat(["rack1 n1 # ", [0xff], "\n"])
  scenarios.run(
    main,
    autostart: false,
    settings: ["--listen", "127.0.0.1:8090", option, value],
    files: [("racks.txt", not_utf8[..])],
    () => {
      since = checkpoint()
      start([])
      expect since.exit_codes() == [code]
      expect not since.output().contains("listening on")
    },
  )
}

test "a shutdown reports the open window, and waits for nobody" {
  with_server(() => {
    _ = send("ann", "watch n1\n")
    _ = send("n1", "node n1\nup\n")
    _ = send("n2", "node n2\nlogin: ")
    since = checkpoint()
    send_sigterm()
    expect since.exit_codes() == [0]
    expect checkpoint().at - since.at < 500
    expect receive("ann") == "line 1 n1 x1 up\nend\nbye\n"
  })
}

test "a shutdown doesn't report what's still held of an unfinished line" {
  with_window("1h", () => {
    _ = send("ann", "watch n[1-2]\n")
    _ = send("n1", "node n1\nup\n")
    _ = send("n2", "node n2\nlogin: ", 500ms)
    since = checkpoint()
    send_sigterm()
    expect since.exit_codes() == [0]
    expect receive("ann") == "line 1 n1 x1 up\nsilent 1 n2\nend\nbye\n"
  })
}
