// signboard --listen HOST:PORT --painter FILE
//
// Takes orders for hand-painted signs, one to a connection. README.md describes the dialogue.
import cli
import net
import settings
import tasks
import server/listener
import ./chalk
import ./dialogue { Dialogue }
import ./order { Order }
import ./painter { Painter }
import ./show
import ./talk

// These functions have the claims about when a layout may be offered, confirmed, chalked or priced,
// so there's no other way to do those things.
claim never uses show.offer except [Dialogue.outcome]
claim never uses chalk.sheet except [Dialogue.outcome]
claim never uses show.price except [Dialogue.outcome]
claim never uses Order.confirm_spelling except [Dialogue.confirm]
claim never uses Order.confirm_layout except [Dialogue.confirm]

data Options is cli.Cli {
  listen: net.Address,  // where customers connect
  painter: cli.File,    // the JSON file that describes the painter's work
}

// The exit code is 2 for a bad option or painter's file, and 1 for any other failure.
fn main() {
  Options { listen: address, painter: file } = cli.read<Options>("signboard")
  shop = settings.json_file<Painter>(file.path())
  has_listened = listener.serve(
    address.host,
    address.port,
    talk.options,
    port => Console.line("listening on {address.line_with_port(port)}"),
    connection => talk.handle_connection(edit connection, shop),
    talk.send_goodbye,
  )
  if not has_listened { tasks.quit(1) }
}
