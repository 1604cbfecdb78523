// These tests run the real main on a simulated network and clock.
import tasks
import server/scenarios { checkpoint, send_sigterm, start, wait, write_bytes }
import ./samples

with scenarios

const flags: [Str] = ["--listen", "127.0.0.1:8090", "--painter", "painter.json"]

fn with_server(scenario: fn()) {
  scenarios.run(main, settings: flags, files: [("painter.json", samples.painter_file)], scenario)
}

// Sends bytes on the named connection, which stays open, and returns what arrives within a second.
fn send(connection: Str, bytes: [u8]) -> Text {
  write_bytes(connection, bytes, 1s).bytes().utf8_lossy()
}

fn receive(connection: Str) -> Text { send(connection, "") }

test "the server speaks first, takes an answer and says goodbye" {
  with_server(() => {
    expect receive("ama").starts_with("Akwaaba!")
    expect send("ama", "rectangle 2.4m 4ft\r\n")
      .starts_with("Surface: rectangle, 2400 mm wide and 1219 mm high\n? ")

    reply = write_bytes("ama", "quit\n", 1s)
    expect reply.bytes() == "Goodbye.\n" and reply.is_closed()
  })
}

test "a line that can't be read is refused, and the question is asked again" {
  with_server(() => {
    _ = receive("ama")
    expect send("ama", "x".repeat(5_000) + "\n")
      .starts_with("! That line is over 4096 bytes long.\n? surface:")
    expect send("ama", [0xff, '\n']).starts_with("! That line isn't UTF-8 text.\n? surface:")
    expect send("ama", "rectangle 2.4 1.2\n").starts_with("! Give \"2.4\" a unit")
    expect send("ama", "rectangle 2 1\n").starts_with("! 2 mm is too small.")
  })
}

test "a customer has an hour for each answer" {
  with_server(() => {
    _ = receive("ama")
    wait(55m, jumps: 5)
    expect send("ama", "rectangle 900 600\n").starts_with("Surface:")
    wait(65m, jumps: 5)
    expect receive("ama") == "! We waited a long time for your answer. Goodbye.\n"
  })
}

test "a customer can go out to measure in the middle of an answer" {
  with_server(() => {
    _ = send("ama", "rectangle 3m 1m\n50\n")
    expect send("ama", "shutter 2200 300 ") == ""
    wait(59m, jumps: 5)
    expect send("ama", "800 700\n").starts_with("Obstacle 1: shutter, 800 by 700 mm,")

    expect send("ama", "vent 100 ") == ""
    wait(61m, jumps: 5)
    reply = write_bytes("ama", "", 1s)
    expect reply.bytes() == "! We waited a long time for your answer. Goodbye.\n"
    expect reply.is_closed()
  })
}

type Minutes = Int where 0 <= it <= 59
data Pauses { before: Minutes, after_bytes: u16, within: Minutes }

test "pauses of under an hour, before each answer and within it, change no reply" (
  pauses: [Pauses; 9],
) {
  set_time_limit(120s)
  order = "rectangle 900 200;20;done;5;{"x".repeat(5_000)};1 ɛyɛ;done;yes;1".split(';').list()
  with_server(() => {
    expect receive("ama") == receive("kofi")
    replies = order.map(answer => send("kofi", "{answer}\r\n"))
    for i, answer in order {
      line = "{answer}\r\n"
      cut = 1 + pauses[i].after_bytes % (line.size - 1)
      wait(1m * pauses[i].before, jumps: 2)
      expect send("ama", line.bytes[..cut]) == ""
      wait(1m * pauses[i].within, jumps: 2)
      expect send("ama", line.bytes[cut..]) == replies[i]
    }
  })
}

test "a shutdown doesn't wait for an idle customer" {
  with_server(() => {
    _ = send("ama", "rectangle 900 600\n")
    since = checkpoint()
    send_sigterm()
    expect since.exit_codes() == [0]
    elapsed_ms = checkpoint().at - since.at
    expect elapsed_ms < 1000
    expect receive("ama") == "! The shop is closing. Please try again later.\n"
  })
}

test "the server doesn't start with a bad painter's file" {
  scenarios.run(main, autostart: false, settings: flags, files: [("painter.json", "\{}")], () => {
    since = checkpoint()
    start([])
    expect since.exit_codes() == [2]
  })
}

// The letters cover 61,440 + 48,640 + 57,200 square mm, and take 45 + 3 * 4 + 14 minutes.
test "a whole order, from the surface to the price" {
  with_server(() => {
    _ = send("ama", "rectangle 5m 500\n50\ndone\n20\n1 bar\ndone\nyes\n")
    expect send("ama", "1\n") == """
      Chalk marks, in mm from the left and from the top of the surface
      Line 1: BAR
        Rule lines at 50 and 450, for letters 400 high.
        letter  left  right  top  bottom
        B       2042   2298   50     450
        A       2346   2650   50     450
        R       2698   2958   50     450
      Paint: 34 ml for 2 coats, so 1 tin of 250 ml: GHS 38.00
      Labor: 1 h 11 min for 3 letters: GHS 41.42
      Total: GHS 79.42
      ? next: Type new for another sign, change and a topic, or quit.

      """
  })
}

test "customers who order at the same time each get their own sign" {
  with_server(() => {
    names = ["AMA", "KOFI", "ESI"]
    replies = simulate(only: [], () => tasks.map(names, name => {
      _ = send(name, "rectangle 900 200\n20\ndone\n5\n1 {name}\ndone\nyes\n")
      send(name, "1\n")
    }))

    for i, reply in replies { expect reply.contains("Line 1: {names[i]}\n") }
  })
}

test "the order in README.md stops a margin short of its shutter" {
  with_server(() => {
    _ = send("ama", "rectangle 3m 1m\n50\nshutter 2200 300 800 700\ndone\n20\n")
    offer = send("ama", "1 Chop Bar\n2 024 412 3456\ndone\nyes\n")
    expect offer.contains("CHOP BAR  (360 mm, reads from 90 m)")

    marks = send("ama", "1\n")
    expect marks.contains("R       1914   2148  117     477") and marks.contains("GHS 126.67")
  })
}

const readme: [u8] = embed "../README.md"

test "the order in README.md runs as it's shown" {
  page = readme.utf8_lossy()
  shown = (page.cut_text("```text\n").1 else panic("there's no example")).cut_text("```").0
  with_server(() => {
    var transcript = receive("ama")
    for line in shown.lines() {
      if line.strip_prefix("> ") is some(answer) {
        transcript += "{line}\n" + send("ama", "{answer}\n")
      }
    }

    stretches = shown.split_text("…\n").list()
    expect transcript.starts_with(stretches[0]) and shown.contains("\nTotal: ")
    var rest = transcript[..]
    for stretch in stretches {
      rest = rest.cut_text(stretch).1 else panic("it never says {stretch}")
    }

    expect rest == ""
  })
}
