// Reads the file of listings, and reads it again whenever it changes.
import cli
import cores
import io
import tasks
import ./hub { Hub }
import ./listings { Listings }
import ./listings_file
import ./memory { Ledger, NoRoom }
import ./watch { Watch }

// ## Reading the file

// A read from an open file isn't disturbed by the next rename.
fn open(path: cli.File) -> (io.File, io.Stat) fails io.Error {
  file = io.open(path.path())
  stat = file.stat()
  (file, stat)
}

// Why a file's listings can't be served. At the start it ends the program, and later it's logged.
pub data Unusable { reason: LogLine }

pub Unusable is Shown {
  fn text(self) -> LogLine { @reason }
}

fn no_room_for(path: cli.File, room: Size) -> LogLine {
  "{path}: it doesn't fit in the {room >> 20} MB of memory that's left for listings"
}

data Loaded { listings: Frozen<Listings>, memory_taken: Size }

// A large file takes seconds to parse, so that's done on another thread while searches go on.
fn load(path: cli.File, file: io.File, room: Size) -> Loaded fails NoRoom | io.Error | Unusable {
  contents = file.read_all(room) catch io.Error { reason: :too_large, .. } { fail NoRoom {} }
  loaded = cores.compute(() => parse_and_freeze(contents, room)) catch e {
    if e is NoRoom(_) { fail NoRoom {} }
    fail Unusable { reason: "{path}: {e}" }
  }

  loaded else fail Unusable { reason: "{path}: reading was interrupted" }
}

fn parse_and_freeze(contents: [u8], room: Size) -> Loaded {
  market = listings_file.parse(contents, room)
  memory_taken = memory.taken_by(market)
  Loaded { listings: Frozen.of(market), memory_taken }
}

// The file that the server started on, and the memory that its listings take.
pub data FileAtStart { stat: io.Stat, memory_taken: Size }

// The reading has no budget here, so a file that's far too large runs the process out of memory.
pub fn load_at_start(path: cli.File) -> (Frozen<Listings>, FileAtStart) fails io.Error | Unusable {
  (file, stat) = open(path)
  room = memory.for_first_listings()
  too_large = Unusable { reason: no_room_for(path, room) }
  loaded = load(path, file, Size.max_items()) catch NoRoom(_) { fail too_large }
  if loaded.memory_taken > room { fail too_large }
  (loaded.listings, FileAtStart { stat, memory_taken: loaded.memory_taken })
}

// Should it run out of memory after all, that stops only this task.
fn reload(path: cli.File, file: io.File, room: Size) -> Loaded fails NoRoom | io.Error | Unusable {
  file.fail_if_changed(() => {
    tasks.isolated(() => load(path, file, room)) catch tasks.StopReport(report) {
      fail Unusable { reason: "{path}: {report}" }
    }
  })
}

// ## Following it

type Feed {
  path: cli.File,
  watch: Watch,
  ledger: Ledger,
  size_served: Int,
  held: io.File? = none,  // While the file that was last seen is open, no other can get its inode.
}

// Follows the file until it's canceled. A pipe can't be followed, so after one it takes a SIGHUP.
pub fn follow(path: cli.File, start: FileAtStart) {
  FileAtStart { stat, memory_taken } = start
  var feed = Feed { path, watch: Watch(stat), ledger: Ledger(memory_taken), size_served: stat.size }
  var hangups = 0
  loop {
    pause = if stat.kind is :file { feed.watch.time_to_next_look() } else { forever }
    event = tasks.limit_waits(pause, () => Reload.wait(hangups))
    if tasks.is_canceled() { return }
    if event is :again(so_far) { hangups = so_far }
    feed.look(is_asked: event is :again(_))
  }
}

fn Feed.look(edit self, is_asked: Bool) {
  (file, stat) = open(@path) catch e {
    @held = none
    @tell_watch(none, is_asked)
    if @watch.is_due(Clock.monotonic()) { @refuse("{e}") }
    return
  }

  @tell_watch(stat, is_asked)
  if @watch.is_due(Clock.monotonic()) { @read(file, stat) }
  @held = file
}

fn Feed.tell_watch(edit self, found: io.Stat?, is_asked: Bool) {
  if @watch.see(found, is_asked, Clock.monotonic()) is :keeps_changing {
    log_failure("the file keeps changing, so it won't be read until it stops, or a SIGHUP arrives")
  }
}

fn Feed.read(edit self, file: io.File, stat: io.Stat) {
  if stat.kind is :pipe {
    return @refuse("{@path} is a pipe, which can only be read once")
  }

  if not Hub.holds_old_listings() { @ledger.release_replaced() }
  room = @ledger.room()
  loaded = reload(@path, file, room) catch e {
    if e is not NoRoom(_) { return @refuse("{e}") }
    if not @ledger.has_replaced() { return @refuse(no_room_for(@path, room)) }

    // The read is still due, and there'll be more room once those calls have ended.
    while Hub.holds_old_listings() and tasks.sleep(10ms) is :woke {}
    return
  }

  @ledger.replace_served(loaded.memory_taken)
  Hub.replace_listings(loaded.listings)
  @watch.mark_served()
  Log.line("reload: done")
  warn_if_shrunk(@path, @size_served, stat.size)
  @size_served = stat.size
}

fn Feed.refuse(edit self, reason: LogLine) {
  log_failure(reason)
  @watch.mark_refused(Clock.monotonic())
}

fn log_failure(reason: LogLine) {
  Log.line("reload: failed, so the last good value is kept: {reason}")
}

fn warn_if_shrunk(path: cli.File, old_size: Int, size: Int) {
  if size < old_size / 2 {
    Log.line("reload: WARNING: {path} had {old_size} bytes and now has {size}. Was it truncated?")
  }
}
