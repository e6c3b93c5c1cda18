// Follows a printed report's advice, as the plan's author would, and checks the plan again.
import server/scenarios
import ../geometry { Move, Point }
import ../lengths { Length, max_length }
import ../main { all_clear, check_steps }
import ../model { Model }
import ../plan { Step }
import ../printed { Report }
import ../replay { Advice }
import ../runs { Grid }

// Takes a step that puts the head somewhere. It may be higher already.
fn raised(arrival: Step, z: Length) -> Step {
  match arrival {
    :move(point) => :move(Point { ..point, z: max(point.z, z) })
    :start(point) => :start(Point { ..point, z: max(point.z, z) })
    else => panic("only a start or a move takes the head somewhere")
  }
}

fn advised_height(advice: Advice?) -> Int? {
  if advice is some(:go_to(height)) { height } else { none }
}

// Rewrites a plan as its report says to. A colliding move becomes three: straight to the travel
// height, across, and straight to its end. A move's start, or the head over a placement, is raised
// in the step that took the head there. A start that collides is raised for each of its hits.
fn mended(steps: [Step], report: Report) -> List<Step> {
  var plan = List<Step>(), last_arrival = 0
  for index, step in steps {
    if report.collisions.first_where(each => each.line_number == index + 1) is some(advice) {
      Move { from, to } = advice.move
      height = advised_height(advice.travel_height) else panic("a collision has a travel height")
      if advice.raised_start is some(:go_to(z)) {
        plan[last_arrival] = raised(plan[last_arrival], z)
      }

      plan.push(:move(Point { ..from, z: height }))
      plan.push(:move(Point { ..to, z: height }))
      plan.push(:move(Point { ..to, z: advised_height(advice.raised_end) else to.z }))
    } else {
      plan.push(step)
    }

    if report.placements.first_where(each => each.line_number == index + 1) is some(placement) {
      plan[last_arrival] = raised(plan[last_arrival], placement.hit.needed_height)
    }

    if step is :start(_) | :move(_) { last_arrival = plan.size - 1 }
    if step is :start(_) and report.start is some(start) {
      for hit in start.hits {
        plan[last_arrival] = raised(plan[last_arrival], hit.needed_height)
      }
    }
  }

  plan
}

// A plan can't hold a height of over a kilometer, or above its ceiling, so this leaves out the run
// from the first step that needs the head to go that high.
fn mendable_part(steps: [Step]) -> List<Step> {
  var plain = Model {}
  for index, step in steps {
    crash = plain.apply(step) else continue
    needed = match crash {
      :move(verdict) => advised_height(verdict.travel_height) else return steps[..index]
      :start(crowdings) | :placement(crowdings) =>
        crowdings.map(each => each.needed_height).max() else panic("a crash has a hit")
    }

    if needed > max_length or not plain.reaches(needed) { return steps[..index] }
  }

  steps
}

test "a plan that's mended as its report says is clear" (seed: u64, grid: Grid) with scenarios {
  steps = mendable_part(runs.without_mistakes(seed, grid))
  report = printed.read(check_steps(steps).stdout)
  moves = (report.moves_checked else return) + 2 * report.collisions.size
  expect check_steps(mended(steps, report)) == all_clear(moves)
}
