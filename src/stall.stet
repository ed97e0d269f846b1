// A wrapper's waits since its own last step. Each moment of them goes to the last to finish of the
// members that were working then on a step that it needs. It waits for one member at a time, so it
// only learns afterwards who else was working, and who finished last.
import ./timesheet { Instant, Span }

// A wrapper may never step again. So when it has this many slices, neighboring ones are joined.
const max_slices = 1000

// The microseconds of a slice's waits that were for a member, and in which it worked.
data Part { awaited: Int = 0, worked: Int = 0 }

// One wait, or several with gaps between them. Where members worked for only a part of it, they're
// taken to have worked in turn. The last to finish gets all of its own work either way.
data Slice { span: Span, waited: Int, parts: Map<Text, Part> }

pub type Stall {
  slices: List<Slice> = [],             // oldest first
  stepped: Map<Text, Instant> = Map(),  // when each member took the last step that we've read
  awaited: Text? = none,                // the member whose step has yet to come
  blame: Map<Text, Int> = Map(),        // as the wrapper has put it down so far
  pub readonly span: Span? = none,      // It's none until a step has been found missing.
}

pub fn Stall.new() -> Stall { Stall {} }

// Notes that a step that we need hadn't been taken before this time.
pub fn Stall.extend_to(edit self, time: Instant) {
  so_far = @span else Span { from: time, to: time }
  @span = Span { ..so_far, to: max(so_far.to, time) }
}

// Adds a wait that has been put down to the member that was waited for.
pub fn Stall.add_wait(edit self, name: Str, span: Span) {
  @awaited = name
  waited = span.micros()
  if waited <= 0 { return }
  if @slices.size == max_slices { @join_slices() }
  @slices.push(Slice { span, waited, parts: Map.of_pairs([(copy name, Part { awaited: waited })]) })
  @blame.get_or_insert(name, 0) += waited
}

// Leaves about half as many, or fewer, and makes none that's more than a small part of the whole.
fn Stall.join_slices(edit self) {
  width = (@slices[@slices.size - 1].span.to - @slices[0].span.from) / (max_slices / 4)
  for slice in replace(edit @slices, []) {
    if edit @slices.last() is some(last) and slice.span.to - last.span.from <= width {
      last.absorb(slice)
    } else {
      @slices.push(slice)
    }
  }
}

fn Slice.absorb(edit self, next: Slice) {
  @span.to = next.span.to
  @waited += next.waited
  for name, added in next.parts {
    edit total = @parts.get_or_insert(name, Part {})
    total.awaited += added.awaited
    total.worked += added.worked
  }
}

// Notes a step that we needed, which its member took at this time. It had been working since its
// step before, apart from its own latest stall.
pub fn Stall.add_step(edit self, name: Str, time: Instant, stall: Span?) {
  @awaited = none
  if @slices.is_empty() { return }
  since = replace(edit @stepped.get_or_insert(name, 0), time)
  pause = stall else Span { from: since, to: since }
  @add_work(name, Span { from: since, to: pause.from })
  @add_work(name, Span { from: max(since, pause.to), to: time })
}

fn Stall.add_work(edit self, name: Str, work: Span) {
  first = @slices.partition_point(slice => slice.span.to <= work.from)
  for edit slice in @slices[first..] {
    overlap = min(slice.span.to, work.to) - max(slice.span.from, work.from)
    if overlap <= 0 { return }
    share = overlap.mul_div(slice.waited, slice.span.micros(), :half_even)
    slice.parts.get_or_insert(name, Part {}).worked += share else panic("it's within the slice")
  }
}

// Shares the waits out anew, and returns by how much each member's blame has changed.
pub fn Stall.reassign(edit self) -> List<(Text, Duration)> {
  var blame = Map<Text, Int>()
  for slice in @slices {
    var left = slice.waited
    for entry in reverse slice.parts.entry_list().sorted_by(entry => @finish_of(entry.key)) {
      share = min(left, max(entry.value.awaited, entry.value.worked))
      blame.get_or_insert(entry.key, 0) += share
      left -= share
    }
  }

  before = replace(edit @blame, blame)
  @blame.filter_map((name, time) => {
    change = time - (before.get(name) else 0)
    if change == 0 { none } else { (name, change * 1us) }
  })
}

// Sorts members by when they finished. The one that's still awaited comes last.
fn Stall.finish_of(self, name: Str) -> (Bool, Instant) {
  (@awaited is some(awaited) and awaited == name, @stepped.get(name) else 0)
}
