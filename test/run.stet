// Runs the built server on real sockets.
import exec
import io
import net
import settings

const painter_file: [u8] = embed "../painter.json"

fn main() {
  program = Env.get("PROGRAM") else panic("PROGRAM isn't set")
  port = settings.port("PORT") else panic("PORT isn't set")
  io.save("painter.json", painter_file)
  command = exec.any_program(program, ["--listen", "127.0.0.1:{port}", "--painter", "painter.json"])
  :started(server) = exec.start(command, exec.Start { output: :pipe, error: :inherit })
    else panic("the server didn't start")
  if Exec.stream(server, :output)?.next() is none { panic("the server didn't start") }

  transcript = converse(port, "rectangle 900 600\n")
  if not transcript.contains("900 mm wide") { panic("the surface wasn't taken") }

  if exec.stop(server, :term, 10s) is not :exited(0) { panic("the server didn't stop cleanly") }
}

// Sends all of the answers, and returns all that the server says.
fn converse(port: net.Port, answers: Str) -> Text {
  client = net.connect("127.0.0.1", port)
  client.add("{answers}quit\n".bytes)
  var transcript = List<u8>()
  while client.next() is some(bytes) { transcript.extend(bytes) }
  transcript.utf8_lossy()
}
