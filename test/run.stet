// Tries the built server on real sockets. It runs in an empty folder, with the program's path in
// PROGRAM and a free port in PORT.
import exec
import net
import settings

const player_count = 120

// Reads until the text that has arrived contains `wanted`, and returns that text.
fn read_until(client: net.Conn, wanted: Str) -> Text {
  var bytes = List<u8>()
  while not bytes.contains(wanted) {
    bytes.extend(client.next() else panic("the connection ended before: {wanted}"))
  }

  bytes.utf8_lossy()
}

fn main() {
  program = Env.get("PROGRAM") else panic("PROGRAM isn't set")
  port = settings.port("PORT") else panic("PORT isn't set")
  command = exec.any_program(program, ["--listen", "127.0.0.1:{port}"])
  :started(server) = exec.start(command, exec.Start { output: :pipe, error: :inherit })
    else panic("the server didn't start")
  if Exec.stream(server, :output)?.next() is none { panic("the server didn't start") }

  var clients = List<net.Conn>()
  for _ in 0..player_count { clients.push(net.connect("127.0.0.1", port)) }
  for i, client in clients { client.add("join player{i} market{i / 12}\n".bytes) }
  for client in clients { _ = read_until(client, "Welcome") }

  if exec.stop(server, :term, 10s) is not :exited(0) { panic("the server didn't stop cleanly") }
}
