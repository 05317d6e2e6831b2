// home-search --listen HOST:PORT --listings FILE
//
// A property search server. README.md describes its protocol and the file of listings.
//
// A panic in the worker would end the server for everybody, so guards have to be proved.
must only panic explicitly

import cli
import net
import tasks
import server/listener
import ./feed
import ./hub { Hub }
import ./talk

data Options is cli.Cli {
  listen: net.Address,  // where the website connects
  listings: cli.File,   // the adverts, one JSON object on each line
}

// The exit code is 2 for a bad option, 101 if memory runs out while the first listings are read,
// and 1 for any other failure to start.
fn main() {
  Options { listen: address, listings: file } = cli.read<Options>("home-search")
  _ = Reload.wait(-1)  // This doesn't wait. Until it's called, SIGHUP ends the process.
  (listings, start) = feed.load_at_start(file)
  with Hub = hub.State(listings) {
    has_listened = listener.serve(
      address.host,
      address.port,
      talk.options,
      port => Console.line("listening on {address.line_with_port(port)}"),
      connection => talk.handle_connection(edit connection),
      talk.send_goodbye,
      background: () => { _ = tasks.all(hub.work, () => feed.follow(file, start)) },
    )
    if not has_listened { tasks.quit(1) }
  }
}
