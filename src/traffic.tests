// Runs the dispatcher for up to ten simulated minutes of random traffic, to see that its estimates
// and plans work together: deadlines are met, and batches are worth their fixed cost.
import random
import ./batch { Limits }
import ./dispatcher { Dispatcher, Settings }
import ./helpers { allowed, at, line_for, older }
import ./plan { Policy }
import ./wire { Listing }

// Each batch takes up to a tenth longer than this, at random.
data Speed { fixed: Duration, per_item: Duration }

// Listings come in clumps of up to `clump`. There are `older` ones to recheck from the start. One
// shop uploads its `books` after 5 s, and the rest come from 2,000 sellers.
data Traffic {
  per_second: F64,
  clump: Int = 1,
  older: Int = 0,
  books: Int = 0,
  lasts: Duration = 10m,
  seed: u32 = 1,
}

// `upload_took` is from the upload until its last verdict.
data Totals {
  posted: Int,
  missed: Int,
  rechecked: Int,
  batches: Int,
  others_late: Int,
  upload_took: Duration,
}

data Running { done: MonotonicTime, listings: List<Listing> }

fn run(speeds: [Speed], traffic: Traffic, share_by: Text? = none) -> Totals {
  policy = Policy {
    limits: Limits { max_items: 64, max_bytes: 1 << 20 },
    deadline: 2s,
    timeout: 30s,
  }

  var dispatcher = Dispatcher.new(Settings { policy, recheck_after: 1h, share_by }, speeds.size)
  var rng = random.new(traffic.seed), running = Map<Size, Running>()
  var now = at(0s), next_arrival = now, posted = 0, batches = 0
  var uploaded: MonotonicTime? = none, others_late = 0, upload_took = 0s
  for n in 0..traffic.older { dispatcher.receive(older("old{n}"), now) }

  while not dispatcher.is_finished() {
    match dispatcher.next_step(now) {
      :start(index) => dispatcher.hear(index, "ready", now)
      :time_out(_) => panic("no batch takes that long")
      :send(index, batch) => {
        took = speeds[index].fixed + speeds[index].per_item * batch.listings.size
        done = now + took + took * rng.below(101) / 1000
        running[index] = Running { done, listings: batch.listings }
        batches += 1
      }
      :sleep(until) => {
        arrival = if dispatcher.is_input_open { next_arrival } else { at(24h) }
        now = min(until else arrival, arrival)
        for _, job in running { now = min(now, job.done) }
      }
    }

    if dispatcher.is_input_open and now == next_arrival {
      if uploaded is none and now >= at(5s) {
        uploaded = now
        posted += traffic.books
        for n in 0..traffic.books {
          dispatcher.receive(line_for("book{n}", 1, `,"seller":"shop"`), now)
        }
      }

      for _ in 0..=rng.below(traffic.clump) {
        posted += 1
        dispatcher.receive(line_for("new{posted}", 1, ",\"seller\":{posted % 2000}"), now)
      }

      seconds = -(1.0 - rng.float()).ln() * F64(traffic.clump + 1) / 2.0 / traffic.per_second
      next_arrival += Duration.from_float_seconds(seconds) else panic("it's finite")
      if next_arrival > at(traffic.lasts) { dispatcher.close_input(now) }
    }

    for index, job in running {
      if job.done > now { continue }
      for listing in job.listings { dispatcher.hear(index, allowed(listing.id, 1), now) }
    }

    running.retain((_, job) => job.done > now)
    for report in dispatcher.take_reports() {
      if report.id.starts_with("book") and uploaded is some(time) {
        upload_took = now - time
      } else if report.late_ms is not none {
        others_late += 1
      }
    }
  }

  summary = dispatcher.summary
  expect summary.missed() + summary.on_time == posted
  missed = summary.missed()
  Totals { posted, missed, rechecked: summary.rechecked, batches, others_late, upload_took }
}

// With full batches, this gets through about 117 listings a second.
const usual = Speed { fixed: 200ms, per_item: 5ms }

test "steady traffic is on time, in batches of about a second's worth" {
  per_second = each(5, 30)
  totals = run([usual], Traffic { per_second: F64(per_second) })
  expect totals.missed == 0 and totals.posted / totals.batches >= per_second
}

test "traffic near the checker's capacity is on time" {
  expect run([usual], Traffic { per_second: 105.0 }).missed == 0
}

test "clumps are on time" {
  expect run([usual], Traffic { per_second: 15.0, clump: 30 }).missed == 0
}

test "a backlog of rechecks gets done, and makes nothing late" {
  totals = run([usual], Traffic { per_second: each(0.5, 5.0, 80.0), older: 10_000 })
  expect totals.missed == 0 and totals.rechecked == 10_000
}

test "a checker that's too slow for the deadline only gets the batch that shows it" {
  slow = Speed { fixed: 3s, per_item: 5ms }
  expect run([usual, slow], Traffic { per_second: 30.0 }).missed == 1
}

test "two checkers carry more than one could" {
  expect run([usual, Speed { fixed: 50ms, per_item: 10ms }], Traffic { per_second: 150.0 }).missed
    == 0
}

const big_upload = Traffic { per_second: 80.0, books: 1000, lasts: 40s }

test "a big upload holds up the market, unless sellers take turns" {
  expect run([usual], big_upload).others_late > 1000
  totals = run([usual], Traffic { ..big_upload, seed: u32(each(0..20)) }, "seller")
  expect totals.others_late == 0 and totals.upload_took <= 30s
}

test "turns make nothing late in clumps, or near the checker's capacity" {
  traffic = each(Traffic { per_second: 15.0, clump: 30 }, Traffic { per_second: 105.0 })
  expect run([usual], traffic, "seller").missed == 0
}
