// askback --listen HOST:PORT
//
// Renders documents from templates, and asks its caller for the records and fragments that they
// need. README.md describes the protocol and the templates.

import cli
import cores
import net
import tasks
import server/listener
import ./talk

data Options is cli.Cli {
  listen: net.Address,  // where applications connect
}

// The exit code is 2 for a bad option, and 1 for any other failure.
fn main() {
  Options { listen: address } = cli.read<Options>("askback")

  // Connections share nothing, so each core serves its own.
  cores.each(cores.count(), _ => serve(address))
}

fn serve(address: net.Address) {
  has_listened = listener.serve(
    address.host,
    address.port,
    talk.options,
    port => Console.line("listening on {address.line_with_port(port)}"),
    connection => talk.handle_connection(edit connection),
    talk.send_goodbye,
  )
  if not has_listened { tasks.quit(1) }
}
