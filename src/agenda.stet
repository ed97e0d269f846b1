// What lies ahead of one controller: the messages on their way to it, and when it wants to wake.
import sorted { SortedMap }
import ./network { beyond }
import ./protocol { Delivery }
import ./virtual_time { Time }

pub type Agenda {
  wake: Time? = 0,  // Every controller takes a step at the start.
  mail: SortedMap<Time, List<Delivery>> = SortedMap.new(),
}

pub fn Agenda.new() -> Agenda { Agenda {} }

// When the controller next has something to do, or `beyond` if it has nothing.
pub fn Agenda.due(self) -> Int {
  min(@wake else beyond, if @mail.first() is some(first) { first.key } else { beyond })
}

// The messages that arrive at this time, by the sender's name and then in the order of sending.
// Which sender's were posted first may vary, so that mustn't show.
pub fn Agenda.inbox(self, time: Time) -> List<Delivery> {
  deliveries = @mail.get(time) else return []
  deliveries.sorted_by(delivery => delivery.from[..])
}

pub fn Agenda.post(edit self, arrival: Time, take delivery: Delivery) {
  @mail.get_or_insert(arrival, []).push(delivery)
}

// Crosses off the step at `time`, in which the controller asked to be woken at `wake`.
pub fn Agenda.cross_off(edit self, time: Time, wake: Time?) {
  _ = @mail.remove(time)
  @wake = wake
}
