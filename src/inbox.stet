// The order of messages that arrive together: by the sender's name, and then as they were sent.
// Which sender's came in first depends on scheduling, so that mustn't show.
part proofs/inbox

import ./protocol { Delivery }

pub fn arrange(deliveries: [Delivery]) -> List<Delivery> {
  claim is_by_sender(result) and are_alike(result, deliveries)
  claim result == arranged(deliveries)

  inbox = deliveries.sorted_by(delivery => delivery.from[..])
  proof stable_sort_is_alike(inbox, deliveries)
  proof has_one_order(inbox, arranged(deliveries))
  inbox
}

// The same, for claims about lists of any size.
pub spec fn arranged(deliveries: [Delivery]) -> [Delivery] {
  opaque

  claim is_by_sender(result) and are_alike(result, deliveries) and result.size == deliveries.size

  insertion_sort_is_alike(deliveries)
  insertion_sort(deliveries)
}

pub spec fn is_by_sender(inbox: [Delivery]) -> Bool {
  every later in 0..inbox.size {
    every earlier in 0..later { inbox[earlier].from[..] <= inbox[later].from[..] }
  }
}

pub spec fn sent_by(deliveries: [Delivery], name: Str) -> [Delivery] {
  deliveries.filter(delivery => delivery.from[..] == name)
}

// They have the same messages from each sender, in the same order.
pub spec fn are_alike(a: [Delivery], b: [Delivery]) -> Bool {
  every name: Text { sent_by(a, name) == sent_by(b, name) }
}

// That leaves an inbox only one order, however the senders' messages were interleaved.
pub proof fn has_one_order(a: [Delivery], b: [Delivery]) {
  require is_by_sender(a), is_by_sender(b), are_alike(a, b)
  claim a == b

  if a.size > 0 { has_each(a, b, a[a.size - 1]) }
  if b.size > 0 { has_each(b, a, b[b.size - 1]) }
  if a.size > 0 and b.size > 0 {
    last = a[a.size - 1]
    sent_by_last(a, last.from)

    // Both end with the last sender's last message.
    prove last == b[b.size - 1]
    has_one_order(a[..a.size - 1], b[..b.size - 1])
  }
}
