// Runs the dispatcher for ten simulated minutes of random traffic, to see that its estimates and
// plans work together: deadlines are met, and batches are worth their fixed cost.
import random
import ./batch { Limits }
import ./dispatcher { Dispatcher, Settings }
import ./helpers { allowed, at, line_for }
import ./plan { Policy }
import ./wire { Listing }

// Each batch takes up to a tenth longer than this, at random.
data Speed { fixed: Duration, per_item: Duration }

// Listings come in clumps of up to `clump`. There are `older` ones to recheck from the start.
data Traffic { per_second: F64, clump: Int = 1, older: Int = 0 }

data Totals { posted: Int, missed: Int, rechecked: Int, batches: Int }
data Running { done: MonotonicTime, listings: List<Listing> }

fn run(speeds: [Speed], traffic: Traffic) -> Totals {
  policy = Policy {
    limits: Limits { max_items: 64, max_bytes: 1 << 20 },
    deadline: 2s,
    timeout: 30s,
  }

  var dispatcher = Dispatcher.new(Settings { policy, recheck_after: 1h }, speeds.size)
  var rng = random.new(1), running = Map<Size, Running>()
  var now = at(0s), next_arrival = now, posted = 0, batches = 0
  for n in 0..traffic.older {
    dispatcher.receive(line_for("old{n}", 1, `,"event":"older"`), now)
  }

  while not dispatcher.is_finished() {
    match dispatcher.next_step(now) {
      :start(index) => dispatcher.hear(index, "ready", now)
      :time_out(_) => panic("no batch takes that long")
      :send(index, batch) => {
        took = speeds[index].fixed + speeds[index].per_item * batch.listings.size
        done = now + took + took * rng.below(101) / 1000
        running[index] = Running { done, listings: batch.listings }
        batches += 1
      }
      :sleep(until) => {
        arrival = if dispatcher.is_input_open { next_arrival } else { at(24h) }
        now = min(until else arrival, arrival)
        for _, job in running { now = min(now, job.done) }
      }
    }

    if dispatcher.is_input_open and now == next_arrival {
      for _ in 0..=rng.below(traffic.clump) {
        posted += 1
        dispatcher.receive(line_for("new{posted}", 1), now)
      }

      seconds = -(1.0 - rng.float()).ln() * F64(traffic.clump + 1) / 2.0 / traffic.per_second
      next_arrival += Duration.from_float_seconds(seconds) else panic("it's finite")
      if next_arrival > at(10m) { dispatcher.close_input() }
    }

    for index, job in running {
      if job.done > now { continue }
      for listing in job.listings { dispatcher.hear(index, allowed(listing.id, 1), now) }
    }

    running.retain((_, job) => job.done > now)
    _ = dispatcher.take_reports()
  }

  summary = dispatcher.summary
  expect summary.missed() + summary.on_time == posted
  Totals { posted, missed: summary.missed(), rechecked: summary.rechecked, batches }
}

// With full batches, this gets through about 117 listings a second.
const usual = Speed { fixed: 200ms, per_item: 5ms }

test "steady traffic is on time, in batches of about a second's worth" {
  per_second = each(5, 30)
  totals = run([usual], Traffic { per_second: F64(per_second) })
  expect totals.missed == 0 and totals.posted / totals.batches >= per_second
}

test "traffic near the checker's capacity is on time" {
  expect run([usual], Traffic { per_second: 105.0 }).missed == 0
}

test "clumps are on time" {
  expect run([usual], Traffic { per_second: 15.0, clump: 30 }).missed == 0
}

test "a backlog of rechecks gets done, and makes nothing late" {
  totals = run([usual], Traffic { per_second: each(0.5, 5.0, 80.0), older: 10_000 })
  expect totals.missed == 0 and totals.rechecked == 10_000
}

test "a checker that's too slow for the deadline only gets the batch that shows it" {
  slow = Speed { fixed: 3s, per_item: 5ms }
  expect run([usual, slow], Traffic { per_second: 30.0 }).missed == 1
}

test "two checkers carry more than one could" {
  expect run([usual, Speed { fixed: 50ms, per_item: 10ms }], Traffic { per_second: 150.0 }).missed
    == 0
}
