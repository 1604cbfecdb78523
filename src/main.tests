// These tests run the real main on a simulated network and clock.
import server/scenarios { checkpoint, send_sigterm, start, wait, write_bytes }
import ./samples

with scenarios

const flags: [Str] = ["--listen", "127.0.0.1:8090", "--painter", "painter.json"]

fn with_server(scenario: fn()) {
  scenarios.run(main, settings: flags, files: [("painter.json", samples.painter_file)], scenario)
}

// Sends bytes on the named connection, which stays open, and returns what arrives within a second.
fn send(connection: Str, bytes: [u8]) -> Text {
  write_bytes(connection, bytes, 1s).bytes().utf8_lossy()
}

fn receive(connection: Str) -> Text { send(connection, "") }

test "the server speaks first, takes an answer and says goodbye" {
  with_server(() => {
    expect receive("ama").starts_with("Akwaaba!")
    expect send("ama", "rectangle 2.4m 4ft\r\n")
      .starts_with("Surface: rectangle, 2400 mm wide and 1219 mm high\n? ")

    reply = write_bytes("ama", "quit\n", 1s)
    expect reply.bytes() == "Goodbye.\n" and reply.is_closed()
  })
}

test "a line that can't be read is refused, and the question is asked again" {
  with_server(() => {
    _ = receive("ama")
    expect send("ama", "x".repeat(5_000) + "\n")
      .starts_with("! That line is over 4096 bytes long.\n? surface:")
    expect send("ama", [0xff, '\n']).starts_with("! That line isn't UTF-8 text.\n? surface:")
    expect send("ama", "rectangle 2.4 1.2\n").starts_with("! 2 mm is too small.")
  })
}

test "a customer has an hour for each answer" {
  with_server(() => {
    _ = receive("ama")
    wait(55m, jumps: 5)
    expect send("ama", "rectangle 900 600\n").starts_with("Surface:")
    wait(65m, jumps: 5)
    expect receive("ama") == "! We waited a long time for your answer. Goodbye.\n"
  })
}

test "a shutdown doesn't wait for an idle customer" {
  with_server(() => {
    _ = send("ama", "rectangle 900 600\n")
    since = checkpoint()
    send_sigterm()
    expect since.exit_codes() == [0]
    elapsed_ms = checkpoint().at - since.at
    expect elapsed_ms < 1000
    expect receive("ama") == "! The shop is closing. Please try again later.\n"
  })
}

test "the server doesn't start with a bad painter's file" {
  scenarios.run(main, autostart: false, settings: flags, files: [("painter.json", "\{}")], () => {
    since = checkpoint()
    start([])
    expect since.exit_codes() == [2]
  })
}
