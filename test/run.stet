// Runs the built server on real sockets, with the largest orders that it takes and with many
// customers at once.
import exec
import io
import net
import settings
import tasks

const painter_file: [u8] = embed "../painter.json"

fn main() {
  program = Env.get("PROGRAM") else panic("PROGRAM isn't set")
  port = settings.port("PORT") else panic("PORT isn't set")
  io.save("painter.json", painter_file)
  flags: List<Text> = ["--listen", "127.0.0.1:{port}", "--painter", "painter.json"]
  :started(server) = exec.start(exec.any_program(program, flags), exec.Start {
    output: :pipe,
    error: :inherit,
  }) else panic("the server didn't start")

  if Exec.stream(server, :output)?.next() is none { panic("the server didn't start") }

  for surface in ["rectangle 100m 100m", "oval 100m 100m", "arch 100m 100m 49999", comb()] {
    for panels in ["", most_panels()] {
      for heights in ["", some_heights()] {
        started = Clock.monotonic()
        check_order(port, largest_order(surface) + panels + heights, letters: 20 * 100)
        Console.print("the largest order took {Clock.monotonic() - started}")
      }

      started = Clock.monotonic()
      check_refusal(port, largest_order(surface) + panels + too_tall)
      Console.print("refusing it took {Clock.monotonic() - started}")
    }
  }

  _ = tasks.map_index(100, i => {
    wording = "1 Chop Bar\n2 Tel 024 412 {1_000 + i}"
    check_order(port, "arch 2400 1200 300\n50\ndone\n20\n{wording}\ndone\n", letters: 20)
  })

  if exec.stop(server, :term, 10s) is not :exited(0) { panic("the server didn't stop cleanly") }
}

// It has 50 obstacles, and 20 phrases of 100 words in all nine ranks.
fn largest_order(surface: Str) -> Text {
  var answers = "{surface}\n10\n"
  for i in 0..50 {
    answers.add("pipe {1_000 + 1_900 * i} {60_000 + 100 * i} 100 39000\n")
  }

  answers.add("done\n1\n")
  for i in 0..20 { answers.add("{i % 9 + 1}{" W".repeat(100)}\n") }
  answers + "done\n"
}

// Eight bands across the whole width, each with some of the phrases.
fn most_panels() -> Text {
  var answers = "change panels\n"
  for i, name in "abcdefgh".char_list() {
    answers.add("{name} 0 {12_500 * i} 100m 12500\nput {2 * i + 1} {name}\n")
  }

  answers + "done\n"
}

// Each set height leads a search of the lesser importances, so these make for the most searches.
// They're small because the comb's last panel has only the tips of its teeth.
fn some_heights() -> Text {
  var answers = "change wording\n"
  for rank in 2..=5 { answers.add("height {rank} {34 - 2 * rank}\n") }
  answers + "done\n"
}

// Every other importance is set, which leaves the most choices for the rest, and a distance has to
// be suggested too.
const too_tall = """
  change wording
  height 2 9m
  height 4 8m
  height 6 7m
  height 8 6m
  change distance
  1000
  done

  """

// An outline with 100 corners, nearly all of them on long teeth.
fn comb() -> Text {
  teeth =
    List.filled_by(98, i => "{100_000 - 1_000 * i},{if i % 2 == 0 { 100_000 } else { 30_000 }}")
  "corners 0,0 100000,0 {teeth.join(" ")}"
}

// Gives the answers, confirms the first layout if there is one, and returns all of the replies.
fn converse(port: net.Port, answers: Str) -> Text {
  client = net.connect("127.0.0.1", port)
  client.add("{answers}yes\n1\nquit\n".bytes)
  var received = List<u8>()
  while client.next() is some(bytes) { received.extend(bytes) }

  received.utf8_lossy()
}

fn check_order(port: net.Port, answers: Str, letters: Int) {
  transcript = converse(port, answers)
  if transcript.contains("\n! ")
      or not transcript.contains(" for {letters.with_commas()} letters: ") {
    panic("the order wasn't priced: {transcript.last_bytes(500)}")
  }
}

fn check_refusal(port: net.Port, answers: Str) {
  transcript = converse(port, answers)
  if not transcript.contains("importance 8 at 6000 mm")
      or not transcript.contains("which read from") {
    panic("the order wasn't told why it has no layout: {transcript.last_bytes(500)}")
  }
}
