// Runs a coordinator and its workers on a simulated network, a tick at a time. The nodes learn of
// each other only through messages.
import random
import ./coordinator { Batch, Coordinator }
import ./events { Counts, Event }
import ./network { Delay, Faults, Network }
import ./protocol { Orders, Status, Tick }
import ./stopping { Scenario }
import ./worker { Worker }

pub type WorkerCount = Int where 1 <= it <= 1000, "has to be from 1 to 1,000"

// The cases that a worker follows in a tick.
pub type Speed = Int where 1 <= it <= 1_000_000, "has to be from 1 to 1,000,000"

// A node has to stay up for long enough to save some work, now and then.
pub type CrashRate = Int where 0 <= it <= 50, "has to be from 0 to 50"

// The machines and their luck. None of this can change an estimate.
pub data Setup {
  workers: WorkerCount,
  slowest: Speed,
  fastest: Speed,
  batch: Batch,
  faults: Faults,
  crash_rate: CrashRate,  // for each node, in 1,000 ticks
  max_downtime: Delay,
  seed: Int,
}

// Workers are numbered from 1, and their speeds rise evenly from the slowest to the fastest.
fn Setup.speed_of(self, worker: Int) -> Speed {
  if @workers == 1 { return @slowest }
  @slowest + (@fastest - @slowest) * (worker - 1) / (@workers - 1)
}

type Message = status(Status) | orders(Orders)

// Whether a machine is running. While it's down, it does nothing and hears nothing.
type Power { back_at: Tick = 0 }

fn Power.is_on(self, now: Tick) -> Bool { now >= @back_at }

// Returns true if the machine crashes at this tick.
fn Power.may_crash(edit self, now: Tick, setup: Setup, edit rng: random.Rng) -> Bool {
  if not @is_on(now) or rng.below(1000) >= setup.crash_rate { return false }
  @back_at = now + rng.between(1, setup.max_downtime)
  true
}

type Machine { worker: Worker, power: Power = Power {} }

pub type Cluster {
  setup: Setup,
  pub readonly now: Tick = 0,
  pub readonly coordinator: Coordinator,
  coordinator_power: Power = Power {},
  machines: List<Machine>,
  crash_rng: random.Rng,
  pub readonly network: Network<Message>,
  pub readonly counts: Counts = Counts {},
}
  // Whatever crashes and whichever messages arrive, no trial is forgotten.
  claim @coordinator.tracks_every_trial()

  // Nor is any result or saved progress lost.
  claim every method { @coordinator.carries_on_from(old @coordinator) }

fn Cluster.new(scenarios: [Scenario], setup: Setup) -> Cluster {
  Cluster {
    setup,
    coordinator: Coordinator(scenarios, setup.batch),
    machines: List.filled_by(setup.workers, at => Machine { worker: Worker(at + 1) }),
    crash_rng: random.stream(setup.seed, 1),
    network: Network<Message>(setup.faults, random.stream(setup.seed, 0)),
  }
}

fn Cluster.deliver(edit self, message: Message) {
  match message {
    :status(status) => if @coordinator_power.is_on(@now) {
      @network.send(@now, :orders(@coordinator.receive(@now, status)))
    }
    :orders(orders) => {
      edit machine = @machines[orders.worker - 1]
      if machine.power.is_on(@now) { machine.worker.receive(orders) }
    }
  }
}

fn Cluster.crash_some(edit self) -> List<Event> {
  var crashes = List<Event>()
  if @coordinator_power.may_crash(@now, @setup, edit @crash_rng) {
    @coordinator.crash()
    crashes.push(:coordinator_crashed(@coordinator_power.back_at))
  }

  for edit machine in @machines {
    if machine.power.may_crash(@now, @setup, edit @crash_rng) {
      machine.worker = Worker(machine.worker.id)
      crashes.push(:worker_crashed(machine.worker.id, machine.power.back_at))
    }
  }

  crashes
}

fn Cluster.tick(edit self) -> List<Event> {
  @now += 1
  crashes = @crash_some()
  for message in @network.arrivals(@now) {
    invariant @coordinator.carries_on_from(old @coordinator)

    @deliver(message)
  }

  if @coordinator_power.is_on(@now) { @coordinator.tick(@now) }
  for edit machine in @machines {
    if not machine.power.is_on(@now) { continue }
    status = machine.worker.tick(@now, @setup.speed_of(machine.worker.id)) else continue
    @network.send(@now, :status(status))
  }

  happened = crashes + @coordinator.take_events()
  for event in happened { @counts.add(event) }
  happened
}

// Returns the cluster as it is when the last scenario stops. There's no deadline, since an estimate
// that was cut short by one would depend on the workers' speed.
pub fn run(scenarios: [Scenario], setup: Setup, watch: fn(Tick, Event)) -> Cluster {
  // Each scenario has a series that has stopped, and there's only one such series for a scenario.
  claim result.coordinator.is_about(scenarios)
  claim every board in result.coordinator.boards { board.series.has_stopped() }

  var cluster = Cluster(scenarios, setup)
  while not cluster.coordinator.is_done() {
    for event in cluster.tick() { watch(cluster.now, event) }
  }

  cluster
}
