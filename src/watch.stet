// When to look at the file of listings, and when to read it.
import io

const look_interval = 5s
const settling_time = 5s       // for which a file that's written in place has to stay the same
const max_time_changing = 20s  // after which it's reported that it hasn't

pub type Watch {
  seen: io.Stat?,                  // the file at the last look, or none if it couldn't be opened
  read_at: MonotonicTime? = none,  // none if that file is the one that's being served
  changing_since: MonotonicTime? = none,
  retries: Retries = Retries {},
}

pub fn Watch.new(served: io.Stat) -> Watch { Watch { seen: served } }

// While we're behind, we look often and at uneven times. Otherwise a feed that keeps step with us
// could always show us a bad file, or the same one of two that it takes turns with.
pub fn Watch.time_to_next_look(self) -> Duration {
  if @read_at is none { look_interval } else { Duration.from_ms(100 + Random.below(400)) }
}

pub type Finding = nothing_wrong | keeps_changing

// Takes in what a look found. A file that has been renamed into place is whole, so it's due at
// once.
pub fn Watch.see(edit self, found: io.Stat?, is_asked: Bool, now: MonotonicTime) -> Finding {
  before = replace(edit @seen, found)
  is_replaced = before is some(earlier) and found is some(later) and not earlier.is_same_file(later)
  if is_asked or is_replaced { @plan_read(now) } else if before != found { return @let_settle(now) }

  :nothing_wrong
}

fn Watch.let_settle(edit self, now: MonotonicTime) -> Finding {
  @plan_read(now + settling_time)
  since = @changing_since else now
  if now - since >= max_time_changing {
    @changing_since = none
    return :keeps_changing
  }

  @changing_since = since
  :nothing_wrong
}

fn Watch.plan_read(edit self, time: MonotonicTime) {
  @read_at = time
  @retries = Retries {}
}

pub fn Watch.is_due(self, now: MonotonicTime) -> Bool { @read_at is some(time) and time <= now }

pub fn Watch.mark_served(edit self) {
  @read_at = none
  @changing_since = none
}

pub fn Watch.mark_refused(edit self, now: MonotonicTime) {
  @read_at = now + @retries.next_delay()
  @changing_since = none
}

// ## Trying a refused file again

const first_retry = 10s
const last_retry = 60s

type Retries { delay: Duration = first_retry }

fn Retries.next_delay(edit self) -> Duration { replace(edit @delay, min(@delay * 2, last_retry)) }
