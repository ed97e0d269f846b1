// What lies ahead of one controller: the messages on their way to it, and when it wants to wake.
import sorted { SortedMap }
import ./inbox { are_alike, arrange, arranged, is_by_sender }
import ./network { beyond }
import ./protocol { Delivery }
import ./virtual_time { Time }

pub type Agenda {
  pub readonly wake: Time? = 0,  // Every controller takes a step at the start.
  mail: SortedMap<Time, List<Delivery>> = SortedMap.new(),
}
  claim @mail.is_valid()
  claim every time: Time {
    if @mail.value_of(time) is some(deliveries) { deliveries.size > 0 }
  }

// The messages that are due at this time, in the order they were posted.
pub spec fn Agenda.held(self, time: Time) -> [Delivery] {
  if @mail.value_of(time) is some(deliveries) { deliveries } else { [] }
}

pub fn Agenda.new() -> Agenda {
  claim result.due() == 0 and result.wake == 0
  claim every time: Time { result.held(time).size == 0 }

  Agenda {}
}

// When the controller next has something to do, or `beyond` if it has nothing.
pub fn Agenda.due(self) -> Int {
  claim 0 <= result <= beyond

  // There's a reason for it.
  claim result == (@wake else beyond) or (result < (@wake else beyond) and @held(result).size > 0)

  // No message is overlooked.
  claim every time: Time {
    if time < result { @held(time).size == 0 }
  }

  min(@wake else beyond, if @mail.first() is some(first) { first.key } else { beyond })
}

// The messages that arrive at this time, by the sender's name and then in the order of sending.
pub fn Agenda.inbox(self, time: Time) -> List<Delivery> {
  claim is_permutation(result, @held(time))
  claim is_by_sender(result) and are_alike(result, @held(time))
  claim result == arranged(@held(time))

  deliveries = @mail.get(time) else return []
  arrange(deliveries)
}

pub fn Agenda.post(edit self, arrival: Time, take delivery: Delivery) {
  claim @due() == min((old self).due(), arrival) and @wake == old @wake
  claim @held(arrival) == (old self).held(arrival) + [old delivery]
  claim every other: Time {
    if other != arrival { @held(other) == (old self).held(other) }
  }

  @mail.get_or_insert(arrival, []).push(delivery)
}

// Crosses off the step at `time`, in which the controller asked to be woken at `wake`.
pub fn Agenda.cross_off(edit self, time: Time, wake: Time?) {
  claim if time == (old self).due() and (wake else beyond) > time { @due() > time }
  claim @held(time).size == 0 and @wake == wake
  claim every other: Time {
    if other != time { @held(other) == (old self).held(other) }
  }

  _ = @mail.remove(time)
  @wake = wake
}
