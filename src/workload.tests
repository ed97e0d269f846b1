// A plain model of real time in a run, which says when each controller works and whom a wait has to
// be put down to. It counts in ticks, and uses nothing of the wrappers' or the report's logic.
import ./model { Member, SmallDelay }
import ./network { Declaration }

// The run's end. Like the delays and the periods, it's in simulated milliseconds.
pub const until = 4

pub type Ticks = Int where 0 <= it <= 3

// One that steps seldom has long waits, in which the others take many steps.
pub table Rhythm | period: Int {
  often          | 1
  sometimes      | 2
  seldom         | 4
}

pub data Routine { rhythm: Rhythm, work: [Ticks; 5] }

// The work in each step. The first is at 0, and the last at the run's end.
pub fn Routine.steps(self) -> [Ticks] { @work[..until / @rhythm.period + 1] }

// A step, and the ticks in which it's worked on.
data Job { member: Int, time: Int, start: Int = 0, work: Ticks }

fn Job.end(self) -> Int { @start + @work }

pub type Workload {
  pub readonly members: List<Declaration>,
  pub readonly routines: [Routine; 4],
  jobs: List<Job> = [],
}

pub fn Workload.new(links: [(Member, Member, SmallDelay)], routines: [Routine; 4]) -> Workload {
  var load = Workload { members: model.loopless(links), routines }
  for member, routine in routines {
    for at, work in routine.steps() {
      load.jobs.push(Job { member, time: at * routine.rhythm.period, work })
    }
  }

  loop {
    later = load.jobs.map(job => Job { ..job, start: end_of(load.needed_for(job)) })
    if later == load.jobs { return load }
    load.jobs = later
  }
}

fn end_of(jobs: [Job]) -> Int { jobs.map(job => job.end()).max() else 0 }

fn last_of(jobs: [Job]) -> List<Job> { jobs.filter(job => job.end() == end_of(jobs)) }

// Says whether one member can affect another this soon, along no more than `hops` links.
fn Workload.reaches(self, from: Int, to: Int, time: Int, hops: Int = 3) -> Bool {
  if time < 0 or hops < 0 { return false }
  from == to or @members[from].links.any(link => {
    next = model.names.find(link.to) else panic("it's a member")
    @reaches(next, to, time - link.delay, hops - 1)
  })
}

// A job needs every other that could affect it, including its own member's earlier ones.
fn Workload.needed_for(self, job: Job) -> List<Job> {
  @jobs.filter(other => other != job and @reaches(other.member, job.member, job.time - other.time))
}

pub fn Workload.length(self) -> Int { end_of(@jobs) }

pub fn Workload.finish(self, member: Int) -> Int {
  end_of(@jobs.filter(job => job.member == member))
}

pub fn Workload.working(self, now: Int) -> List<Int> {
  @jobs.filter(job => job.start <= now < job.end()).map(job => job.member)
}

// Who is working in this tick on the chain that leads to the end of a member's wait. There are
// several in a tie. Once the waiter has finished, it needs all of everyone's work.
pub fn Workload.to_blame(self, waiter: Int, now: Int) -> Set<Int> {
  next = @jobs.first_where(job => job.member == waiter and job.start > now)
  var chain = last_of(if next is some(job) { @needed_for(job) } else { @jobs })
  var blamed = Set<Int>(), seen = Set<Job>()
  while chain.pop() is some(job) {
    if seen.has(job) { continue }
    seen.add(job)
    if job.start <= now { blamed.add(job.member) } else { chain.append(last_of(@needed_for(job))) }
  }

  blamed
}
