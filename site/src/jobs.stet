// Shares out the work among the arms: the objects first, then the name, and the rest fill the
// water.
import math { pi }
import ./arm { ArmNumber, all_arms, arm_count }
import ./body { heading_of, root_of }
import ./geometry { Area, Disc, Point, wrapped }
import ./holds { can_reach }
import ./layout { Layout }
import ./lettering { Letter }
import ./weave { covers_any }

// About how thick an arm is, from its spine to its edge, where it hooks over a letter.
const hook_radius = 9.0

pub type Job = hold(grip: Point) | clasp(letters: Area, handholds: List<Point>) | roam

// Returns a job for each arm.
pub fn share_jobs(layout: Layout) -> List<Job> {
  var jobs = holding_jobs(layout)
  jobs.append(clasps(layout, arm_count - jobs.size))
  while jobs.size < arm_count { jobs.push(:roam) }
  while trade(edit jobs, layout.hub) or rescue(edit jobs, layout.hub) {}
  those_in_reach(jobs, layout.hub)
}

// The jobs of a flipped octopus. An arm keeps its object if it can still reach it, and otherwise
// that goes to the arm that it suits best.
pub fn flipped_jobs(original: Layout, layout: Layout) -> List<Job> {
  // The rest of this file counts the arms from the left.
  var jobs = share_jobs(original).reversed().map(job => carried_over(job, original, layout))
  for number in all_arms {
    if not is_within_reach(jobs[number], layout.hub, number) { jobs[number] = :roam }
  }

  for job in holding_jobs(layout) {
    if jobs.has(job) { continue }
    free = all_arms.filter(number => jobs[number] is not :hold(_))
    jobs[free.min_by(number => strain(job, layout.hub, number)) else panic("no arm is free")] = job
  }

  while rescue(edit jobs, layout.hub) {}
  those_in_reach(jobs, layout.hub).reversed()
}

// The root of the arm that's sent for the object at `grip`, if one is.
pub fn root_sent_to(layout: Layout, grip: Point) -> Point? {
  jobs = share_jobs(layout)
  root_of(layout.hub, try all_arms.first_where(number => jobs[number] == :hold(grip)))
}

fn carried_over(job: Job, original: Layout, layout: Layout) -> Job {
  match job {
    :hold(grip) => {
      kind = original.props.first_where(prop => prop.grip == grip)?.kind
      layout.props.first_where(prop => prop.kind == kind).map(prop => Job.hold(prop.grip))
        else :roam
    }
    // Other letters are now where this arm is, so it may choose among them all.
    :clasp(_, _) => clasp_of(layout.letters, layout.protected())
    :roam => :roam
  }
}

// There's one for each object that some arm can reach.
fn holding_jobs(layout: Layout) -> List<Job> {
  layout.props.map(prop => Job.hold(prop.grip)).filter(job => {
    all_arms.any(number => is_within_reach(job, layout.hub, number))
  })
}

fn those_in_reach(jobs: [Job], hub: Point) -> List<Job> {
  List.filled_by(arm_count, number => {
    if is_within_reach(jobs[number], hub, number) { jobs[number] } else { :roam }
  })
}

// Each end of the name gets an arm, and the middle of a long one does too if there are arms to
// spare. An arm has a run of letters to choose from, since some leave it little room.
fn clasps(layout: Layout, spare_arms: Int) -> List<Job> {
  protected = layout.protected()
  letters = layout.letters.filter(letter => not handholds_on(letter, protected).is_empty())
  count = if letters.size >= 6 and spare_arms >= 6 { 3 } else { min(2, letters.size) }
  List.filled_by(count, at => {
    clasp_of(letters[at * letters.size / count..(at + 1) * letters.size / count], protected)
  })
}

fn clasp_of(run: [Letter], protected: [Area]) -> Job {
  bounds = Area.enclosing(run.flat_map(letter => letter.bounds.corners()))
  :clasp(bounds, run.flat_map(letter => handholds_on(letter, protected)))
}

// The spots on a letter's strokes where an arm could lie without covering anything protected.
fn handholds_on(letter: Letter, protected: [Area]) -> List<Point> {
  letter.solid
    .map(disc => disc.center)
    .filter(center => not covers_any([Disc { center, radius: hook_radius }], protected))
}

// Lets two arms trade jobs, if that suits them better. Returns false when no pair wants to.
fn trade(edit jobs: List<Job>, hub: Point) -> Bool {
  for a in 0..arm_count {
    for b in 0..a {
      now = strain(jobs[a], hub, a) + strain(jobs[b], hub, b)
      if strain(jobs[b], hub, a) + strain(jobs[a], hub, b) < now - 1e-6 {
        jobs.swap(a, b)
        return true
      }
    }
  }

  false
}

// Trading in pairs can leave an object with an arm that doesn't reach it, when a longer chain of
// trades would find it one. Returns false when there's no such chain.
fn rescue(edit jobs: List<Job>, hub: Point) -> Bool {
  for number in all_arms {
    var asked = Set<Int>()
    if not is_within_reach(jobs[number], hub, number)
        and pass_on(edit jobs, number, hub, edit asked) {
      return true
    }
  }

  false
}

// Hands an arm's job to one that can reach it, and then passes on the job that it gets in return.
fn pass_on(edit jobs: List<Job>, from: ArmNumber, hub: Point, edit asked: Set<Int>) -> Bool {
  for to in all_arms {
    if asked.has(to) or not is_within_reach(jobs[from], hub, to) { continue }
    asked.add(to)
    was_idle = not is_within_reach(jobs[to], hub, to)
    jobs.swap(from, to)
    if was_idle
        or is_within_reach(jobs[from], hub, from)
        or pass_on(edit jobs, from, hub, edit asked) {
      return true
    }

    jobs.swap(from, to)
  }

  false
}

// The angle that an arm has to turn through is squared, which keeps the jobs in the arms' own
// order.
fn strain(job: Job, hub: Point, number: ArmNumber) -> F64 {
  (target, weight) = match job {
    :hold(grip) => (grip, 3.0)
    :clasp(letters, _) => (letters.center(), 1.0)
    :roam => return 0.0
  }

  if not is_within_reach(job, hub, number) { return 1000.0 * weight }
  turn = wrapped((target - hub).angle() - pi / 2.0) + pi / 2.0 - heading_of(number)
  turn * turn
}

fn is_within_reach(job: Job, hub: Point, number: ArmNumber) -> Bool {
  job is not :hold(_) or (job is :hold(grip) and can_reach(root_of(hub, number), grip))
}
