// Runs the built broker over real sockets. It gets the program's path in PROGRAM and a free port in
// PORT.
import exec
import net
import settings

fn main() {
  program = Env.get("PROGRAM") else panic("PROGRAM isn't set")
  port = settings.port("PORT") else panic("PORT isn't set")
  command = exec.any_program(program, ["--listen", "127.0.0.1:{port}"])
  :started(server) = exec.start(command, exec.Start { output: :pipe, error: :inherit })
    else panic("the server didn't start")
  if Exec.stream(server, :output)?.next() is none { panic("the server didn't start") }

  operator = net.connect("127.0.0.1", port)
  operator.add("watch n1\n".bytes)
  if (operator.next() else []) != "watching 1 n1\n" { panic("the operator wasn't accepted") }
  net.connect("127.0.0.1", port).add("node n1\nup".bytes)
  if (operator.next() else []) != "line 1 n1 x1 up\nend\n" { panic("the line wasn't reported") }

  // The broker closes an agent's connection once it has taken its lines.
  agent = net.connect("127.0.0.1", port)
  agent.add("node n1\ndown".bytes)
  _ = Net.shutdown(agent)
  if agent.next() is not none { panic("the agent got a reply") }
  _ = Net.shutdown(operator)
  if (operator.next() else []) != "line 1 n1 x1 down\nend\n" {
    panic("the end of the operator's input lost its open window")
  }

  if exec.stop(server, :term, 10s) is not :exited(0) { panic("the server didn't stop cleanly") }
}
