// Reads the file of listings, and reads it again whenever it changes.
import cli
import cores
import error
import io
import runtime
import tasks
import server/config
import ./hub { Hub }
import ./listings { Listings, NoRoom }

const look_interval = 5s
const settling_time = 5s       // for which a file that's written in place has to stay the same
const max_time_changing = 20s  // after which the log says that it hasn't
const first_retry = 10s
const last_retry = 60s

// A read from an open file isn't disturbed by the next rename.
fn open(path: cli.File) -> (io.File, io.Stat) fails io.Error {
  file = io.open(path.path())
  stat = file.stat()
  (file, stat)
}

// It's as good as unlimited if it isn't known.
fn memory_limit() -> Size {
  Size.of(runtime.read(:memory_limit) else Size.max_items()) else panic("a limit is a size")
}

// The memory for all the listings: those being served, those that open calls still hold, and those
// being read. Once three quarters of the limit is in use, the runtime stops any task that grows,
// and that may be a connection. So this leaves 25 MB in each 64 for a late reader, and 12 MB more
// for the open calls. Well below 64 MB there isn't that much, and the listings get an eighth.
fn memory_for_listings() -> Size {
  max(memory_limit() / 100 * 35 - (12 << 20), memory_limit() / 8)
}

// A large file takes seconds to parse, so that's done on another thread while searches go on.
fn load(path: cli.File, file: io.File, room: Size) -> Frozen<Listings>
    fails NoRoom | io.Error | error.Error {
  contents = file.read_all(room) catch io.Error { reason: :too_large, .. } { fail NoRoom {} }
  loaded = cores.compute(() => Frozen.of(listings.parse(contents, room))) catch e {
    if e is NoRoom(_) { fail NoRoom {} }
    fail config.exit_error(1, "{path}: {e}")
  }

  loaded else fail config.exit_error(1, "{path}: reading was interrupted")
}

// What `follow` has to know of the first listings.
pub data First { stat: io.Stat, memory: Size }

// Nobody has connected yet, so only the listings have to fit, and not the reading of them. They can
// have a little more of a small limit, since a connection that then finds memory short reads ahead
// less.
pub fn load_first(path: cli.File) -> (Frozen<Listings>, First) fails io.Error | error.Error {
  (file, stat) = open(path)
  room = max(memory_for_listings(), memory_limit() / 4)
  too_large = config.exit_error(1, no_room_for(path, room))
  loaded = load(path, file, Size.max_items()) catch NoRoom(_) { fail too_large }
  if loaded.memory > room { fail too_large }
  (loaded, First { stat, memory: loaded.memory })
}

fn no_room_for(path: cli.File, room: Size) -> LogLine {
  "{path}: it doesn't fit in the {room >> 20} MB of memory that's left for listings"
}

// Should it run out of memory after all, that stops only this task.
fn reload(path: cli.File, file: io.File, room: Size) -> Frozen<Listings>
    fails NoRoom | io.Error | error.Error {
  file.fail_if_changed(() => {
    tasks.isolated(() => load(path, file, room)) catch tasks.StopReport(report) {
      fail config.exit_error(1, "{path}: {report}")
    }
  })
}

type Watch {
  path: cli.File,
  size_served: Int,
  memory_served: Size,
  memory_replaced: Size = 0,       // that of the old listings which calls may still hold
  seen: io.Stat?,                  // the file at the last look, or none if it couldn't be opened
  held: io.File? = none,           // While that's open, no later file can get its inode.
  read_at: MonotonicTime? = none,  // none if that file is the one that's being served
  retry_after: Duration = first_retry,
  changing_since: MonotonicTime? = none,
}

// Follows the file until it's canceled. A pipe can't be followed, so after one it takes a SIGHUP.
pub fn follow(path: cli.File, first: First) {
  First { stat, memory } = first
  var watch = Watch { path, size_served: stat.size, memory_served: memory, seen: stat }, hangups = 0
  loop {
    pause = if stat.kind is :file { watch.pause() } else { forever }
    event = tasks.limit_waits(pause, () => Reload.wait(hangups))
    if tasks.is_canceled() { return }
    if event is :again(so_far) { hangups = so_far }
    watch.look(is_asked: event is :again(_))
  }
}

// While we're behind, we look often and at uneven times. Otherwise a feed that keeps step with us
// could always show us a bad file, or the same one of two that it takes turns with.
fn Watch.pause(self) -> Duration {
  if @read_at is none { look_interval } else { Duration.from_ms(100 + Random.below(400)) }
}

// A file that has been renamed into place is whole, so it's read at once.
fn Watch.look(edit self, is_asked: Bool) {
  before = @seen.take()
  (file, stat) = open(@path) catch e {
    @held = none
    if is_asked { @plan_read(0s) } else if before is not none { @let_settle() }
    if @is_due() { @refuse("{e}") }
    return
  }

  if is_asked or (before is some(earlier) and not earlier.is_same_file(stat)) {
    @plan_read(0s)
  } else if before != stat {
    @let_settle()
  }

  if @is_due() { @read(file, stat) }
  @seen = stat
  @held = file
}

fn Watch.is_due(self) -> Bool { @read_at is some(time) and time <= Clock.monotonic() }

fn Watch.plan_read(edit self, delay: Duration) {
  @read_at = Clock.monotonic() + delay
  @retry_after = first_retry
}

fn Watch.let_settle(edit self) {
  since = @changing_since else Clock.monotonic()
  @changing_since = since
  if Clock.monotonic() - since >= max_time_changing {
    @refuse("the file keeps changing, so it won't be read until it stops, or a SIGHUP arrives")
  }

  @plan_read(settling_time)
}

fn Watch.read(edit self, file: io.File, stat: io.Stat) {
  if stat.kind is :pipe {
    return @refuse("{@path} is a pipe, which can only be read once")
  }

  if not Hub.holds_old_listings() { @memory_replaced = 0 }
  room = max(memory_for_listings() - @memory_served - @memory_replaced, 0)
  loaded = reload(@path, file, room) catch e {
    if e is not NoRoom(_) { return @refuse("{e}") }
    if @memory_replaced == 0 { return @refuse(no_room_for(@path, room)) }

    // The read is still due, and there'll be more room once those calls have ended.
    while Hub.holds_old_listings() and tasks.sleep(10ms) is :woke {}
    return
  }

  @memory_replaced = Size.of(@memory_replaced + @memory_served) else panic("they're in memory")
  @memory_served = loaded.memory
  Hub.replace_listings(loaded)
  Log.line("reload: done")
  size = stat.size
  if size < @size_served / 2 {
    Log.line(
      "reload: WARNING: {@path} had {@size_served} bytes and now has {size}. Was it truncated?"
    )
  }

  @size_served = size
  @read_at = none
  @changing_since = none
}

fn Watch.refuse(edit self, reason: LogLine) {
  Log.line("reload: failed, so the last good value is kept: {reason}")
  @read_at = Clock.monotonic() + @retry_after
  @retry_after = min(@retry_after * 2, last_retry)
  @changing_since = none
}
