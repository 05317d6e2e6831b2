// Reads the file of listings, and reads it again whenever it changes.
import cli
import cores
import io
import tasks
import ./hub { Hub }
import ./listings { Listings }
import ./listings_file
import ./memory { Ledger, NoRoom }

const look_interval = 5s
const settling_time = 5s       // for which a file that's written in place has to stay the same
const max_time_changing = 20s  // after which the log says that it hasn't
const first_retry = 10s
const last_retry = 60s

// A read from an open file isn't disturbed by the next rename.
fn open(path: cli.File) -> (io.File, io.Stat) fails io.Error {
  file = io.open(path.path())
  stat = file.stat()
  (file, stat)
}

// Why a file's listings can't be served. At the start it ends the program, and later it's logged.
pub data Unusable { reason: LogLine }

pub Unusable is Shown {
  fn text(self) -> LogLine { @reason }
}

fn no_room_for(path: cli.File, room: Size) -> LogLine {
  "{path}: it doesn't fit in the {room >> 20} MB of memory that's left for listings"
}

data Loaded { listings: Frozen<Listings>, memory_taken: Size }

// A large file takes seconds to parse, so that's done on another thread while searches go on.
fn load(path: cli.File, file: io.File, room: Size) -> Loaded fails NoRoom | io.Error | Unusable {
  contents = file.read_all(room) catch io.Error { reason: :too_large, .. } { fail NoRoom {} }
  loaded = cores.compute(() => parse_and_freeze(contents, room)) catch e {
    if e is NoRoom(_) { fail NoRoom {} }
    fail Unusable { reason: "{path}: {e}" }
  }

  loaded else fail Unusable { reason: "{path}: reading was interrupted" }
}

fn parse_and_freeze(contents: [u8], room: Size) -> Loaded {
  market = listings_file.parse(contents, room)
  memory_taken = memory.taken_by(market)
  Loaded { listings: Frozen.of(market), memory_taken }
}

// The file that the server started on, and the memory that its listings take.
pub data FileAtStart { stat: io.Stat, memory_taken: Size }

// The reading has no budget here, so a file that's far too large runs the process out of memory.
pub fn load_at_start(path: cli.File) -> (Frozen<Listings>, FileAtStart) fails io.Error | Unusable {
  (file, stat) = open(path)
  room = memory.for_first_listings()
  too_large = Unusable { reason: no_room_for(path, room) }
  loaded = load(path, file, Size.max_items()) catch NoRoom(_) { fail too_large }
  if loaded.memory_taken > room { fail too_large }
  (loaded.listings, FileAtStart { stat, memory_taken: loaded.memory_taken })
}

// Should it run out of memory after all, that stops only this task.
fn reload(path: cli.File, file: io.File, room: Size) -> Loaded fails NoRoom | io.Error | Unusable {
  file.fail_if_changed(() => {
    tasks.isolated(() => load(path, file, room)) catch tasks.StopReport(report) {
      fail Unusable { reason: "{path}: {report}" }
    }
  })
}

type Watch {
  path: cli.File,
  size_served: Int,
  ledger: Ledger,
  seen: io.Stat?,                  // the file at the last look, or none if it couldn't be opened
  held: io.File? = none,           // While that's open, no later file can get its inode.
  read_at: MonotonicTime? = none,  // none if that file is the one that's being served
  retry_after: Duration = first_retry,
  changing_since: MonotonicTime? = none,
}

// Follows the file until it's canceled. A pipe can't be followed, so after one it takes a SIGHUP.
pub fn follow(path: cli.File, start: FileAtStart) {
  FileAtStart { stat, memory_taken } = start
  var watch = Watch { path, size_served: stat.size, ledger: Ledger(memory_taken), seen: stat }
  var hangups = 0
  loop {
    pause = if stat.kind is :file { watch.pause() } else { forever }
    event = tasks.limit_waits(pause, () => Reload.wait(hangups))
    if tasks.is_canceled() { return }
    if event is :again(so_far) { hangups = so_far }
    watch.look(is_asked: event is :again(_))
  }
}

// While we're behind, we look often and at uneven times. Otherwise a feed that keeps step with us
// could always show us a bad file, or the same one of two that it takes turns with.
fn Watch.pause(self) -> Duration {
  if @read_at is none { look_interval } else { Duration.from_ms(100 + Random.below(400)) }
}

// A file that has been renamed into place is whole, so it's read at once.
fn Watch.look(edit self, is_asked: Bool) {
  before = @seen.take()
  (file, stat) = open(@path) catch e {
    @held = none
    if is_asked { @plan_read(0s) } else if before is not none { @let_settle() }
    if @is_due() { @refuse("{e}") }
    return
  }

  if is_asked or (before is some(earlier) and not earlier.is_same_file(stat)) {
    @plan_read(0s)
  } else if before != stat {
    @let_settle()
  }

  if @is_due() { @read(file, stat) }
  @seen = stat
  @held = file
}

fn Watch.is_due(self) -> Bool { @read_at is some(time) and time <= Clock.monotonic() }

fn Watch.plan_read(edit self, delay: Duration) {
  @read_at = Clock.monotonic() + delay
  @retry_after = first_retry
}

fn Watch.let_settle(edit self) {
  since = @changing_since else Clock.monotonic()
  @changing_since = since
  if Clock.monotonic() - since >= max_time_changing {
    @refuse("the file keeps changing, so it won't be read until it stops, or a SIGHUP arrives")
  }

  @plan_read(settling_time)
}

fn Watch.read(edit self, file: io.File, stat: io.Stat) {
  if stat.kind is :pipe {
    return @refuse("{@path} is a pipe, which can only be read once")
  }

  if not Hub.holds_old_listings() { @ledger.release_replaced() }
  room = @ledger.room()
  loaded = reload(@path, file, room) catch e {
    if e is not NoRoom(_) { return @refuse("{e}") }
    if not @ledger.has_replaced() { return @refuse(no_room_for(@path, room)) }

    // The read is still due, and there'll be more room once those calls have ended.
    while Hub.holds_old_listings() and tasks.sleep(10ms) is :woke {}
    return
  }

  @ledger.replace_served(loaded.memory_taken)
  Hub.replace_listings(loaded.listings)
  Log.line("reload: done")
  size = stat.size
  if size < @size_served / 2 {
    Log.line(
      "reload: WARNING: {@path} had {@size_served} bytes and now has {size}. Was it truncated?"
    )
  }

  @size_served = size
  @read_at = none
  @changing_since = none
}

fn Watch.refuse(edit self, reason: LogLine) {
  Log.line("reload: failed, so the last good value is kept: {reason}")
  @read_at = Clock.monotonic() + @retry_after
  @retry_after = min(@retry_after * 2, last_retry)
  @changing_since = none
}
