// Shares out the work among the arms: the objects first, then the name, and the rest fill the
// water.
import math { pi }
import ./arm { ArmNumber, all_arms, arm_count }
import ./body { heading_of, root_of }
import ./geometry { Area, Point, wrapped }
import ./holds { can_reach }
import ./layout { Layout }

pub type Job = hold(grip: Point) | clasp(letter: Area) | roam

// Returns a job for each arm.
pub fn share_jobs(layout: Layout) -> List<Job> {
  var jobs = layout.props.map(prop => Job.hold(prop.grip)).filter(job => {
    all_arms.any(number => is_within_reach(job, layout.hub, number))
  })

  for at in clasped_letters(layout.letters.size, spare_arms: arm_count - jobs.size) {
    jobs.push(:clasp(layout.letters[at].bounds))
  }

  while jobs.size < arm_count { jobs.push(:roam) }
  while trade(edit jobs, layout.hub) {}
  List.filled_by(arm_count, number => {
    if is_within_reach(jobs[number], layout.hub, number) { jobs[number] } else { :roam }
  })
}

// The name is held by its ends, and a long one in the middle too if there are arms to spare.
fn clasped_letters(count: Int, spare_arms: Int = arm_count) -> List<Int> {
  match count {
    0 => []
    1 => [0]
    _ if count >= 6 and spare_arms >= 6 => [0, count / 2, count - 1]
    else => [0, count - 1]
  }
}

// Lets two arms trade jobs, if that suits them better. Returns false when no pair wants to.
fn trade(edit jobs: List<Job>, hub: Point) -> Bool {
  for a in 0..arm_count {
    for b in 0..a {
      now = strain(jobs[a], hub, a) + strain(jobs[b], hub, b)
      if strain(jobs[b], hub, a) + strain(jobs[a], hub, b) < now - 1e-6 {
        jobs.swap(a, b)
        return true
      }
    }
  }

  false
}

// The angle that an arm has to turn through is squared, which keeps the jobs in the arms' own
// order.
fn strain(job: Job, hub: Point, number: ArmNumber) -> F64 {
  (target, weight) = match job {
    :hold(grip) => (grip, 3.0)
    :clasp(letter) => (letter.center(), 1.0)
    :roam => return 0.0
  }

  if not is_within_reach(job, hub, number) { return 1000.0 * weight }
  turn = wrapped((target - hub).angle() - pi / 2.0) + pi / 2.0 - heading_of(number)
  turn * turn
}

fn is_within_reach(job: Job, hub: Point, number: ArmNumber) -> Bool {
  job is not :hold(_) or (job is :hold(grip) and can_reach(root_of(hub, number), grip))
}
