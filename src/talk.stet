// Carries one dialogue over a connection. Connections share nothing that can change.
import net
import tasks
import server/listener
import ./dialogue { Dialogue }
import ./painter { Painter }

const max_line_size = 4_096

// A customer may go outside to measure the wall, before an answer or in the middle of one.
const patience = 1h

pub const options: listener.Options = listener.Options {
  idle_timeout: patience,
  request_read_timeout: patience,
  shutdown_timeout: 4s,
  files_per_connection: 0,
  memory_per_connection: 4 << 20,  // The largest order holds over 2 MB, and more as it's laid out.
  limits: tasks.Limits { cpu: :per_slice(10s), memory: 32 << 20 },
}

pub fn handle_connection(edit connection: listener.Connection, shop: Painter) {
  var conversation = Dialogue.new()
  connection.send(conversation.greeting())
  while not conversation.is_over {
    connection.mark_idle()  // A shutdown doesn't wait for a customer who is thinking.
    line = connection.read_line(max_line_size) catch :too_long {
      connection.skip_line()
      connection.send(conversation.refuse("That line is over {max_line_size} bytes long."))
      continue
    }

    connection.send(match line.utf8() {
      some(text) => conversation.reply_to(text, shop)
      none => conversation.refuse("That line isn't UTF-8 text.")
    })
  }
}

pub fn send_goodbye(socket: net.Conn, reason: listener.EndReason) {
  match reason {
    :full => _ = Net.write(socket, "! The shop is busy. Please try again later.\n")
    :draining => _ = Net.write(socket, "! The shop is closing. Please try again later.\n")
    :idle => _ = Net.write(socket, "! We waited a long time for your answer. Goodbye.\n")
    :too_long | :stopped(_) | :closed | :aborted => {}
  }
}
