// What the nodes say to each other. Each message gives its sender's whole view and not a change to
// it, so the next one makes up for any that was lost, and a repeat does no harm.
import ./clinic { Trial }

pub type Tick = Int
pub type WorkerId = Int

// `scenario` is a position in the forecast. Lower trial numbers sort first.
pub data TrialId { number: Int, scenario: Size }

pub TrialId is Ordered

pub data Job { scenario: Size, trial: Trial }

pub fn Job.id(self) -> TrialId { TrialId { number: @trial.number, scenario: @scenario } }

// From a worker: every trial that it has, as far as it has got.
pub data Status { worker: WorkerId, jobs: List<Job> }

// From the coordinator: every trial that this worker should have, as it was last saved.
pub data Orders { worker: WorkerId, sent_at: Tick, jobs: List<Job> }

// A worker sends its status at least this often.
pub const heartbeat_ticks = 10

// A worker that's silent for longer than this loses its trials.
pub const lease_ticks = 5 * heartbeat_ticks
