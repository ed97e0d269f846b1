// Shares out each wait along the chain of waits that leads to its end. The last to finish gets the
// time since its own last wait. The member whose step ended that one gets the time before, back to
// its own last wait, and so on.
//
// It goes back through all the timelines together. A member is in only one wait at a time, so all
// that has to be kept for it is who has the blame at the point that has been reached.
import ./older
import ./timeline { Timeline }
import ./timesheet { Entry, Instant, Interval, Stall, Waits }

// The time that one member waited, by the member that's to blame for it.
pub type Blame = Map<Text, Duration>

type Sweep { members: List<Member> = [] }

pub type MemberId = index of Sweep.members

pub type Member {
  pub readonly timeline: Timeline,
  blame: Blame,         // A wait stays with the member that was awaited, until it's shared out.
  next: Entry? = none,  // what its timeline has before the point that has been reached
  wait: Wait? = none,   // the earliest that has been reached
}

// A part of a stall that was published at once. The wrapper also spent some of its interval
// reading, so the time that it waited is taken to be spread evenly.
data Wait {
  began: Instant,           // the start of the whole stall
  interval: Interval,       // as much as has yet to be shared out
  unshared: Duration = 0s,  // how much of that interval was waited
  blamed: MemberId,         // the member that's on the chain at the interval's end
  chain: Chain,
}

// How much is known of a wait's chain. In a live or stopped run, the last to finish may have had a
// wait since it was last heard from. So its chain is only taken up at that point.
type Chain =
  | known                    // The last to finish has been heard from since the wait.
  | unheard(last: MemberId)  // It hasn't, and no chain is known yet.
  | partial(last: MemberId)  // It hasn't, but a chain is known from here back.
  | unrecorded               // The stall doesn't name it (see older.stet).

// If not, the time stays with those that were awaited.
fn Chain.is_followed(self) -> Bool { self is :known | :partial(_) }

// Returns the blame for each member's waits, in the timelines' order.
pub fn share_out(take timelines: List<Timeline>) -> List<Blame> {
  timeline.add_final_waits(edit timelines)
  var sweep = Sweep {}
  for one in take timelines {
    sweep.members.push(Member { blame: one.waits, timeline: one })
  }

  sweep.run()
  sweep.members.map(member => member.blame)
}

fn Sweep.run(edit self) {
  for edit member in @members { member.next = member.timeline.go_back() }
  loop {
    id = @latest_member()
    earlier = @members[id].timeline.go_back()
    entry = replace(edit @members[id].next, earlier) else break
    if entry is :stalled(stall, waits) { @enter(id, stall, waits) }
    if entry.instant() == @members[id].timeline.heard { @hear(id, entry.instant()) }
  }

  for waiter in MemberId(0)..@end() { @settle_rest(waiter) }
}

// The id after the last member's.
fn Sweep.end(self) -> MemberId { MemberId(@members.size) }

// Whose entry is next. Going back, a stall comes before the step that ended it.
fn Sweep.latest_member(self) -> MemberId {
  at = @members.find_max_by(one => (one.next_instant(), one.next is some(:stalled(_, _))))
  MemberId(at else panic("a plan has members"))
}

// It's negative once the whole timeline has been read.
pub fn Member.next_instant(self) -> Int { @next?.instant() else -1 }

// Goes back into a part of a member's stall, for which its wrapper put down these waits.
fn Sweep.enter(edit self, waiter: MemberId, stall: Stall, waits: Waits) {
  var wait = @wait_for(waiter, stall)
  @settle_rest(waiter)
  edit member = @members[waiter]
  wait.interval.from = max(wait.began, member.next_instant())
  wait.unshared = if wait.chain.is_followed() { member.take_back(waits) } else { 0s }
  member.wait = wait

  // Every chain that had come to the waiter goes on to the one that it was waiting for.
  if stall.interval.micros() <= 0 { return }
  for other in MemberId(0)..@end() {
    if @members[other].wait?.blamed == waiter { @pass_on(other, stall.interval.to, wait.blamed) }
  }
}

// Takes these waits off the members that were awaited, and returns their total.
fn Member.take_back(edit self, waits: Waits) -> Duration {
  var total = 0s
  for awaited, time in waits {
    @blame.get_or_insert(awaited, 0s) -= time
    total += time
  }

  total
}

// Works out who is on the chain at the end of this part of a stall.
fn Sweep.wait_for(self, waiter: MemberId, stall: Stall) -> Wait {
  (interval, began, now) = (stall.interval, stall.interval.from, stall.interval.to)
  later_part = if @members[waiter].wait?.began == began { @members[waiter].wait } else { none }
  if later_part is some(wait) and wait.chain.is_followed() { return Wait { ..wait, interval } }

  name = stall.awaited else {
    blamed = MemberId(older.guess_awaited(@members, @members[waiter], now))
    return Wait { began, interval, blamed, chain: :unrecorded }
  }

  awaited = @find(name) else fail @members[waiter].timeline.damaged()
  is_heard = now <= @members[awaited].timeline.heard
  chain: Chain = match later_part?.chain {
    some(:unheard(last)) => if is_heard { :partial(last) } else { :unheard(last) }
    else => if is_heard { :known } else { :unheard(awaited) }
  }

  Wait { began, interval, blamed: @members[awaited].blames(now) else awaited, chain }
}

fn Sweep.find(self, name: Str) -> MemberId? {
  MemberId(try @members.find_where(member => member.timeline.name == name))
}

// Takes up the chains that lead to a member, at the time when it was last heard from.
fn Sweep.hear(edit self, heard: MemberId, now: Instant) {
  for waiter in MemberId(0)..@end() {
    some(:unheard(last) | :partial(last)) = @members[waiter].wait?.chain else continue
    if last != heard { continue }
    @pass_on(waiter, now, @members[heard].blames(now) else heard)
    if edit @members[waiter].wait is some(wait) { wait.chain = :partial(heard) }
  }
}

// Gives the blame for a member's wait to another, from this time back.
fn Sweep.pass_on(edit self, waiter: MemberId, time: Instant, heir: MemberId) {
  @settle(waiter, time)
  if edit @members[waiter].wait is some(wait) { wait.blamed = heir }
}

// Who is holding it back just before this time, or none if it isn't waiting then.
pub fn Member.blames(self, now: Instant) -> MemberId? {
  if @wait is some(wait) and wait.began < now { wait.blamed } else { none }
}

// Puts a member's wait down to the one that has the blame, back to this time.
fn Sweep.settle(edit self, waiter: MemberId, time: Instant) {
  edit wait = @members[waiter].wait else return
  (blamed, share) = (wait.blamed, wait.cut_at(time))
  if share != 0s {
    @members[waiter].blame.get_or_insert(@members[blamed].timeline.name, 0s) += share
  }
}

// Does that for all that's left of the wait.
fn Sweep.settle_rest(edit self, waiter: MemberId) {
  @settle(waiter, @members[waiter].wait?.interval.from else return)
}

// Removes what comes after this time, and returns how much of that was waited.
fn Wait.cut_at(edit self, time: Instant) -> Duration {
  claim result.micros() + @unshared.micros() == (old @unshared).micros()

  if time <= @interval.from { return replace(edit @unshared, 0s) }
  if time >= @interval.to { return 0s }
  micros = @unshared.micros().mul_div(@interval.to - time, @interval.micros(), :half_even)
  share = (micros else panic("it's a part")) * 1us
  @interval.to = time
  @unshared -= share
  share
}
