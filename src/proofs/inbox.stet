// Why a stable sort keeps each sender's messages in order: it agrees with an insertion sort.
part of inbox

proof fn has_each(a: [Delivery], b: [Delivery], delivery: Delivery) {
  require are_alike(a, b), a.has(delivery)
  claim b.has(delivery)

  prove sent_by(a, delivery.from).has(delivery)
}

proof fn sent_by_last(all: [Delivery], name: Text) {
  require all.size > 0

  spec last = all[all.size - 1]
  claim sent_by(all, name)
    == sent_by(all[..all.size - 1], name) + if last.from == name { [last] } else { [] }
}

// Where a later message goes in an inbox.
spec fn place(inbox: [Delivery], new: Delivery) -> Int {
  inbox.find_where(delivery => new.from[..] < delivery.from[..]) else inbox.size
}

spec fn inserted<T: Exact>(items: [T], at: Int, item: T) -> [T] {
  require 0 <= at <= items.size
  claim result.size == items.size + 1
  claim every i in 0..result.size {
    identical(result[i], if i < at { items[i] } else if i == at { item } else { items[i - 1] })
  }

  items[..at] + [item] + items[at..]
}

spec fn insertion_sort(all: [Delivery]) -> [Delivery] {
  claim result.size == all.size

  last = all.last() else return []
  earlier = insertion_sort(all[..all.size - 1])
  inserted(earlier, place(earlier, last), last)
}

// Where each item of the insertion sort came from.
spec fn sources(all: [Delivery]) -> [Int] {
  claim result.size == all.size

  last = all.last() else return []
  earlier = all[..all.size - 1]
  inserted(sources(earlier), place(insertion_sort(earlier), last), earlier.size)
}

proof fn insertion_keeps_order(inbox: [Delivery], new: Delivery) {
  require is_by_sender(inbox)

  spec at = place(inbox, new)
  claim is_by_sender(inserted(inbox, at, new))
  claim are_alike(inserted(inbox, at, new), inbox + [new])

  prove sent_by(inbox[at..], new.from).size == 0
  prove inbox == inbox[..at] + inbox[at..]
}

proof fn insertion_sort_is_alike(all: [Delivery]) {
  claim is_by_sender(insertion_sort(all)) and are_alike(insertion_sort(all), all)

  if all.last() is some(last) {
    earlier = all[..all.size - 1]
    insertion_sort_is_alike(earlier)
    insertion_keeps_order(insertion_sort(earlier), last)
  }
}

proof fn insertion_sort_is_stable(all: [Delivery]) {
  spec inbox = insertion_sort(all)
  spec from = sources(all)
  claim every i in 0..all.size { 0 <= from[i] < all.size and inbox[i] == all[from[i]] }
  claim every source in 0..all.size { from.count_of(source) == 1 }
  claim every j in 0..all.size {
    every i in 0..j { from[i] < from[j] or inbox[i].from[..] < inbox[j].from[..] }
  }

  if all.size > 0 {
    insertion_sort_is_stable(all[..all.size - 1])
    insertion_sort_is_alike(all[..all.size - 1])
  }
}

proof fn stable_sort_is_alike(inbox: [Delivery], all: [Delivery]) {
  require is_by_sender(inbox), keeps_ties(inbox, all, (a, b) => a.from[..] < b.from[..])
  claim are_alike(inbox, all)

  insertion_sort_is_alike(all)
  insertion_sort_is_stable(all)
  keeps_ties_by_indexes(insertion_sort(all), all, sources(all), (a, b) => a.from[..] < b.from[..])
  stable_sorts_agree(inbox, insertion_sort(all), all, (a, b) => a.from[..] < b.from[..])
}
