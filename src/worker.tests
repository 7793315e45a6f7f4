import ./helpers { progress, trial_after }

// Each pair is a trial's number, and its saved cases.
fn orders_at(sent_at: Tick, trials: [(Int, Size)]) -> Orders {
  jobs = trials.map(((number, cases)) => Job { scenario: 0, trial: trial_after(cases, number) })
  Orders { worker: 1, sent_at, jobs }
}

test "an idle worker reports at once, and then at each heartbeat" {
  var worker = Worker(1)
  for now in 3..40 { expect (worker.tick(now, 5) is not none) == (now % 10 == 3) }
}

test "it works through its batch in order, and reports as soon as that's done" {
  var worker = Worker(1)
  worker.receive(orders_at(0, [(1, 0), (2, 20)]))
  expect worker.tick(0, 70) is some(first) and progress(first.jobs) == [(1, 60), (2, 30)]
  expect worker.tick(1, 29) is none
  expect worker.tick(2, 70) is some(last) and progress(last.jobs) == [(1, 60), (2, 60)]
  expect worker.tick(3, 70) is none

  // No orders came, so the results may have been lost.
  expect worker.tick(12, 70) is some(again) and progress(again.jobs) == [(1, 60), (2, 60)]
}

test "it keeps whichever copy is further along, and drops what's left out" {
  var worker = Worker(1)
  worker.receive(orders_at(0, [(1, 30), (2, 30), (3, 30)]))
  worker.receive(orders_at(1, [(1, 10), (3, 50)]))
  expect progress(worker.jobs) == [(1, 30), (3, 50)]
}

test "a new trial never jumps ahead of one that it has" {
  var worker = Worker(1)
  worker.receive(orders_at(0, [(9, 5)]))
  worker.receive(orders_at(1, [(1, 0), (9, 5)]))
  expect progress(worker.jobs) == [(9, 5), (1, 0)]
}

test "two scenarios' trials may have the same number" {
  var worker = Worker(1), orders = orders_at(0, [(1, 30)])
  worker.receive(orders)
  orders.jobs.push(Job { scenario: 1, trial: trial_after(0, 1) })
  worker.receive(orders)
  expect progress(worker.jobs) == [(1, 30), (1, 0)]
}

test "orders that were overtaken are ignored" {
  var worker = Worker(1)
  worker.receive(orders_at(8, [(2, 0)]))
  worker.receive(orders_at(7, [(1, 0)]))
  expect progress(worker.jobs) == [(2, 0)]
}
