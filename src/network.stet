// A simulated network, which delays, reorders, loses and repeats messages. The same seed gives the
// same faults.
import random
import ./clinic { Percent }
import ./protocol { Tick }

// Some messages have to get through, or no forecast could finish.
pub type LossPercent = Int where 0 <= it <= 90, "has to be from 0 to 90"
pub type Delay = Int where 1 <= it <= 1000, "has to be from 1 to 1,000"

pub data Faults { loss_percent: LossPercent, repeat_percent: Percent, max_delay: Delay }

pub type Network<Message> {
  faults: Faults,
  rng: random.Rng,
  in_flight: Map<Tick, List<Message>> = Map(),  // by time of arrival
  pub readonly sent: Int = 0,
  pub readonly lost: Int = 0,
  pub readonly repeated: Int = 0,
}

pub fn Network.new<Message>(faults: Faults, rng: random.Rng) -> Network<Message> {
  Network { faults, rng }
}

pub fn Network.send<Message: Copy>(edit self, now: Tick, take message: Message) {
  @sent += 1
  if @rng.below(100) < @faults.loss_percent {
    @lost += 1
    return
  }

  if @rng.below(100) < @faults.repeat_percent {
    @repeated += 1
    @schedule(now, message)
  }

  @schedule(now, message)
}

fn Network.schedule(edit self, now: Tick, take message: Message) {
  arrival = now + @rng.between(1, @faults.max_delay)
  @in_flight.get_or_insert(arrival, []).push(message)
}

// Call this at every tick.
pub fn Network.arrivals(edit self, now: Tick) -> List<Message> {
  @in_flight.swap_remove(now) else []
}
