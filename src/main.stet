// home-search --listen HOST:PORT --listings FILE
//
// A property search server. README.md describes its protocol and the file of listings.
//
// A panic in the worker would end the server for everybody, so guards have to be proved.
must only panic explicitly

import cli
import cores
import error
import io
import net
import settings
import tasks
import server/config
import server/listener
import ./hub { Hub }
import ./listings { Listings }
import ./talk

data Options is cli.Cli {
  listen: net.Address,  // where the website connects
  listings: cli.File,   // the adverts, one JSON object on each line
}

const reload_interval = 5s

// A large file takes seconds to parse, so that's done on another thread while searches go on.
fn load(file: cli.File) -> Frozen<Listings> fails io.Error | error.Error {
  contents = io.read(file.path())
  loaded = cores.compute(() => Frozen.of(listings.parse(contents))) catch e {
    fail config.exit_error(1, "{file}: {e}")
  }

  loaded else fail config.exit_error(1, "{file}: reading was interrupted")
}

// A file that doesn't fit in memory stops only this task, and is refused like any other bad one.
fn reload(file: cli.File) -> Frozen<Listings> fails io.Error | error.Error {
  tasks.isolated(() => load(file)) catch tasks.StopReport(report) {
    fail config.exit_error(1, "{file}: {report}")
  }
}

fn follow_listings(file: cli.File) {
  settings.on_reload(
    [file.path()],
    reload_interval,
    _ => reload(file),
    loaded => Hub.replace_listings(loaded),
  )
}

// The exit code is 2 for a bad option, and 1 for any other failure.
fn main() {
  Options { listen: address, listings: file } = cli.read<Options>("home-search")
  _ = Reload.wait(-1)  // This doesn't wait. Until it's called, SIGHUP ends the process.
  with Hub = hub.State(load(file)) {
    has_listened = listener.serve(
      address.host,
      address.port,
      talk.options,
      port => Console.line("listening on {address.line_with_port(port)}"),
      connection => talk.handle_connection(edit connection),
      talk.send_goodbye,
      background: () => { _ = tasks.all(hub.work, () => follow_listings(file)) },
    )
    if not has_listened { tasks.quit(1) }
  }
}
