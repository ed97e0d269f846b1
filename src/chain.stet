// Shares out each wait along the chain of waits that leads to its end. The last to finish gets the
// time since its own last wait. The member whose step ended that one gets the time before, back to
// its own last wait, and so on.
//
// It goes back through all the timelines together. A member is in only one wait at a time, so all
// that has to be kept for it is who has the blame at the point that has been reached.
import ./timeline { Timeline }
import ./timesheet { Entry, Instant, Interval, Stall, Waits }

// The time that one member waited, by the member that's to blame for it.
pub type Blame = Map<Text, Duration>

// A part of a stall that was published at once. The wrapper also spent some of its interval
// reading, so the time that it waited is taken to be spread evenly.
data Wait {
  began: Instant,           // the start of the whole stall
  interval: Interval,       // as much as has yet to be shared out
  unshared: Int = 0,        // the microseconds that were waited in that interval
  blamed: Int,              // the member that's on the chain at the interval's end
  is_traced: Bool = false,  // If not, its time stays with those that were awaited.

  // In a live or stopped run, the last to finish may have had a wait since it was last heard from.
  // So its chain is only taken up at that point.
  unheard: Int? = none,
}

type Member {
  timeline: Timeline,
  blame: Blame,  // A wait stays with the member that was awaited, until the sweep shares it out.
  next: Entry? = none,  // what its timeline has before the point that has been reached
  wait: Wait? = none,  // the earliest that has been reached
}

type Sweep { members: List<Member> = [] }

// Returns the blame for each member's waits, in the timelines' order.
pub fn share_out(take timelines: List<Timeline>) -> List<Blame> {
  timeline.add_final_waits(edit timelines)
  var sweep = Sweep {}
  for one in take timelines {
    sweep.members.push(Member { blame: one.waits, timeline: one })
  }

  sweep.run()
  sweep.members.map(member => member.blame)
}

fn Sweep.run(edit self) {
  for edit member in @members { member.next = member.timeline.go_back() }
  loop {
    // Going back, a stall comes before the step that ended it.
    at = @members.find_max_by(
      member => (member.next_instant(), member.next is some(:stalled(_, _)))
    ) else panic("a plan has members")
    earlier = @members[at].timeline.go_back()
    entry = replace(edit @members[at].next, earlier) else break
    if entry is :stalled(stall, waits) { @enter(at, stall, waits) }
    if entry.instant() == @members[at].timeline.heard { @hear(at, entry.instant()) }
  }

  for at in 0..@members.size { @settle(at, 0) }
}

// It's negative once the whole timeline has been read.
fn Member.next_instant(self) -> Int { @next?.instant() else -1 }

// Goes back into a part of a member's stall, for which its wrapper put down these waits.
fn Sweep.enter(edit self, waiter: Int, stall: Stall, waits: Waits) {
  var wait = @wait_for(waiter, stall)
  @settle(waiter, 0)
  edit member = @members[waiter]
  wait.interval.from = max(wait.began, member.next_instant())
  wait.unshared = if wait.is_traced { member.take_back(waits).micros() } else { 0 }
  member.wait = wait

  // Every chain that had come to the waiter goes on to the one that it was waiting for.
  if stall.interval.micros() <= 0 { return }
  for at in 0..@members.size {
    if @members[at].wait?.blamed == waiter { @pass_on(at, stall.interval.to, wait.blamed) }
  }
}

// Takes these waits off the members that were awaited, and returns their total.
fn Member.take_back(edit self, waits: Waits) -> Duration {
  var total = 0s
  for awaited, time in waits {
    @blame.get_or_insert(awaited, 0s) -= time
    total += time
  }

  total
}

// Works out who is on the chain at the end of this part of a stall.
fn Sweep.wait_for(self, waiter: Int, stall: Stall) -> Wait {
  (began, now) = (stall.interval.from, stall.interval.to)
  later = if @members[waiter].wait?.began == began { @members[waiter].wait } else { none }
  if later is some(wait) and wait.is_traced { return Wait { ..wait, interval: stall.interval } }

  name = stall.awaited
    else return Wait { began, interval: stall.interval, blamed: @guess_awaited(waiter, now) }
  awaited = @members.find_where(member => member.timeline.name == name)
    else fail @members[waiter].timeline.damaged()
  is_traced = now <= @members[awaited].timeline.heard
  Wait {
    began,
    interval: stall.interval,
    blamed: @members[awaited].blames(now) else awaited,
    is_traced,
    unheard: later?.unheard else if is_traced { none } else { awaited },
  }
}

// Takes up the chains that lead to a member, at the time when it was last heard from.
fn Sweep.hear(edit self, member: Int, now: Instant) {
  for at in 0..@members.size {
    if @members[at].wait?.unheard != member { continue }
    @pass_on(at, now, @members[member].blames(now) else member)
    if edit @members[at].wait is some(wait) { wait.is_traced = true }
  }
}

// Gives the blame for a member's wait to another, from this time back.
fn Sweep.pass_on(edit self, waiter: Int, time: Instant, heir: Int) {
  @settle(waiter, time)
  if edit @members[waiter].wait is some(wait) { wait.blamed = heir }
}

// An older build's stall doesn't say whose step ended it. That's taken to be the last to step of
// those that were working, and for choice one that the waiter is known to need.
fn Sweep.guess_awaited(self, waiter: Int, now: Instant) -> Int {
  own = @members[waiter].timeline
  @members.find_max_by(other => {
    is_working = other.timeline.name != own.name and other.blames(now) is none
    (is_working, own.waits.has(other.timeline.name), other.next_instant())
  }) else panic("a plan has members")
}

// Who is holding it back just before this time, or none if it isn't waiting then.
fn Member.blames(self, now: Instant) -> Int? {
  if @wait is some(wait) and wait.began < now { wait.blamed } else { none }
}

// Puts a member's wait down to the one that has the blame, back to this time.
fn Sweep.settle(edit self, waiter: Int, time: Instant) {
  edit wait = @members[waiter].wait else return
  (blamed, share) = (wait.blamed, wait.cut_at(time) * 1us)
  if share != 0s {
    @members[waiter].blame.get_or_insert(@members[blamed].timeline.name, 0s) += share
  }
}

// Removes what comes after this time, and returns how much of that was waited.
fn Wait.cut_at(edit self, time: Instant) -> Int {
  claim result + @unshared == old @unshared

  if time <= @interval.from { return replace(edit @unshared, 0) }
  if time >= @interval.to { return 0 }
  share =
    @unshared.mul_div(@interval.to - time, @interval.micros(), :half_even) else panic("it's a part")
  @interval.to = time
  @unshared -= share
  share
}
