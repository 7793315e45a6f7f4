// Runs a coordinator and its workers on a simulated network, a tick at a time. The nodes learn of
// each other only through messages.
import random
import ./board { Board }
import ./coordinator { Coordinator, Policy }
import ./network { Faults, Network }
import ./protocol { Orders, Status, Tick }
import ./stopping { Scenario }
import ./worker { Worker }

// A scenario may run this many batches for each worker ahead of its unbroken run. Fewer would leave
// fast workers waiting for slow ones, and more would waste trials when it stops.
const lead_batches = 8

pub type WorkerCount = Int where 1 <= it <= 1000, "has to be from 1 to 1,000"
pub type Batch = Int where 1 <= it <= 100, "has to be from 1 to 100"

// Steps in a tick.
pub type Speed = Int where 1 <= it <= 1_000_000, "has to be from 1 to 1,000,000"

// The machines and their luck. None of this can change an estimate.
pub data Setup {
  workers: WorkerCount,
  slowest: Speed,
  fastest: Speed,
  batch: Batch,
  faults: Faults,
  seed: Int,
}

// Workers are numbered from 1, and their speeds rise evenly from the slowest to the fastest.
fn Setup.speed_of(self, worker: Int) -> Speed {
  if @workers == 1 { return @slowest }
  @slowest + (@fastest - @slowest) * (worker - 1) / (@workers - 1)
}

type Message = status(Status) | orders(Orders)

pub type Cluster {
  setup: Setup,
  pub readonly now: Tick = 0,
  pub readonly coordinator: Coordinator,
  workers: List<Worker>,
  pub readonly network: Network<Message>,
}

fn Cluster.new(scenarios: [Scenario], setup: Setup) -> Cluster {
  policy = Policy { batch: setup.batch, max_lead: lead_batches * setup.batch * setup.workers }
  Cluster {
    setup,
    coordinator: Coordinator(scenarios, policy),
    workers: List.filled_by(setup.workers, at => Worker(at + 1)),
    network: Network<Message>(setup.faults, random.stream(setup.seed, 0)),
  }
}

fn Cluster.deliver(edit self, message: Message) {
  match message {
    :status(status) => @network.send(@now, :orders(@coordinator.receive(@now, status)))
    :orders(orders) => @workers[orders.worker - 1].receive(orders)
  }
}

fn Cluster.tick(edit self) {
  @now += 1
  for message in @network.arrivals(@now) { @deliver(message) }
  @coordinator.tick(@now)
  for edit worker in @workers {
    status = worker.tick(@now, @setup.speed_of(worker.id)) else continue
    @network.send(@now, :status(status))
  }
}

// Returns the cluster as it is when the last scenario stops. There's no deadline, since an estimate
// that was cut short by one would depend on the workers' speed.
pub fn run(scenarios: [Scenario], setup: Setup) -> Cluster {
  var cluster = Cluster(scenarios, setup)
  while not cluster.coordinator.is_done() { cluster.tick() }
  cluster
}
