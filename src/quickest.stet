// The quickest flow, on a copy of the network for each time step.
//
// Copies are added one at a time. After each, augmenting paths bring as many more people as they
// can to the exits in that newest step. They never take back an earlier arrival, so the result has
// the most people out that's possible at every step, and not only at the last.
//
// It can start from another district's flow. Whoever that brings to an exit counts as having no
// route until their step comes, so a path can still take them up sooner.
import ./cut { Ceilings, Cut, is_quickest, nobody_else_gets_out }
import ./district { District }
import ./evacuation { Evacuation, Move, audit }
import ./network { TooManySteps }
import ./path_search { PathSearch }
import ./schedule { Schedule }
import ./walkable { can_be_walked, out_within }

// A quickest flow, and how many visits it took to find.
pub type Solution { pub readonly flow: Evacuation, work: Int }

// The flow can really be walked, and nothing beats it at any step.
spec fn is_solved_by(district: District, flow: Evacuation) -> Bool {
  flow.is_real(district)
    and out_within(district, flow.moves, flow.steps(), district.places.size) == flow.reached
    and is_quickest(district, flow)
    and is_never_done_sooner(district, flow)
}

// Nothing that can be walked gets as many out a step sooner.
spec fn is_never_done_sooner(district: District, flow: Evacuation) -> Bool {
  every moves: [Move] {
    if flow.steps() > 0 and can_be_walked(district, moves) {
      out_within(district, moves, flow.steps() - 1, district.places.size) < flow.reached
    }
  }
}

pub fn solve(district: District, max_steps: Int) -> Solution {
  claim if succeeds { is_solved_by(district, result.flow) }

  complete(district, Schedule.new(district), max_steps, max_work: none)
    else panic("it only gives up at a limit on its work")
}

// Gives the same times and counts as `solve`, and saves most of the work if few people need another
// route. `similar` is for a district with the same places and passages.
pub fn solve_like(district: District, max_steps: Int, similar: Solution) -> Solution {
  claim if succeeds { is_solved_by(district, result.flow) }

  var schedule = Schedule.new(district)
  schedule.adopt(similar.flow.moves)
  complete(district, schedule, max_steps, similar.work_to_risk()) else solve(district, max_steps)
}

// How many visits to spend on adapting this flow before starting afresh. If many people need
// another route, adapting is the slower of the two, and only trying it tells. Starting afresh takes
// about as much work as this flow did, so a try that's given up makes it only an eighth slower.
fn Solution.work_to_risk(self) -> Int {
  // Each step also reads through the later steps' adopted moves, some 64 in the time of one visit.
  reading = @flow.steps().pow(2) / 64
  @work / 8 - reading
}

// Adds steps to the schedule until everyone is out who can be. It's none if that takes more than
// `max_work` visits.
fn complete(
  district: District,
  take schedule: Schedule,
  max_steps: Int,
  max_work: Int?,
) -> Solution? {
  // This holds because the answer is checked at the end, and not by a proof of the search.
  claim if succeeds and result is some(solution) { is_solved_by(district, solution.flow) }

  var search = PathSearch.new(district.places.size), underground = 0
  for at, has_way_out in district.has_way_out() {
    if has_way_out { underground += district.places[at].people }
  }

  // After each step, the places and steps that are spent form a minimum cut.
  var ceilings = Ceilings.new(district)
  while underground > 0 {
    if max_work is some(most) and search.work > most { return none }
    if schedule.steps >= max_steps { fail TooManySteps.for_any_flow }
    ceilings.add(Cut { deadline: schedule.steps, beyond_until: copy search.spent_until })
    schedule.add_step()
    for at, place in district.places {
      if not place.is_exit { continue }
      underground -= schedule.settle(at)
      underground -= search.fill_exit(edit schedule, at)
    }
  }

  schedule.cancel_meetings()
  evacuation = audit(district, schedule.moves()) catch e {
    panic("the quickest flow failed its audit: {e}")
  }

  if not ceilings.are_met_by(evacuation) {
    panic("the cuts don't show that the flow is the quickest")
  }

  proof nobody_else_gets_out(district, evacuation)
  Solution { flow: evacuation, work: search.work }
}
