// home-search --listen HOST:PORT --listings FILE
//
// A property search server. README.md describes its protocol and the file of listings.
import cli
import error
import io
import net
import tasks
import server/config
import server/listener
import ./hub { Hub }
import ./listings { Listings }
import ./talk

data Options is cli.Cli {
  listen: net.Address,  // where the website connects
  listings: cli.File,   // the adverts, one JSON object on each line
}

fn load(file: cli.File) -> Listings fails io.Error | error.Error {
  listings.parse(io.read(file.path())) catch listings.BadAdvert(e) {
    fail config.exit_error(1, "{file}: {e}")
  }
}

// The exit code is 2 for a bad option, and 1 for any other failure.
fn main() {
  Options { listen: address, listings: file } = cli.read<Options>("home-search")
  with Hub = hub.State(Frozen.of(load(file))) {
    has_listened = listener.serve(
      address.host,
      address.port,
      talk.options,
      port => Console.line("listening on {address.line_with_port(port)}"),
      connection => talk.handle_connection(edit connection),
      talk.send_goodbye,
      background: hub.work,
    )
    if not has_listened { tasks.quit(1) }
  }
}
