// The quickest flow, on a copy of the network for each time step.
//
// Copies are added one at a time. After each, augmenting paths bring as many more people as they
// can to the exits in that newest step. They never take back an earlier arrival, so the result has
// the most people out that's possible at every step, and not only at the last.
//
// It can start from another district's flow. Whoever that brings to an exit counts as having no
// route until their step comes, so a path can still take them up sooner.
import ./cut { Ceilings, Cut, is_quickest, nobody_else_gets_out }
import ./district { District }
import ./evacuation { Evacuation, Move, audit }
import ./network { TooManySteps }
import ./path_search { PathSearch }
import ./schedule { Schedule }
import ./walkable { can_be_walked, out_within }

// A quickest flow, and how many visits it took to find.
pub type Solution { pub readonly flow: Evacuation, work: Int }

pub fn solve(district: District, max_steps: Int) -> Evacuation {
  solve_like(district, max_steps, none).flow
}

// `similar` is for a district with the same places and passages, and changes no time or count. It
// saves most of the work if few people need another route. If many do, starting afresh is quicker.
pub fn solve_like(district: District, max_steps: Int, similar: read Solution?) -> Solution {
  // These hold because the answer is checked at the end, and not by a proof of the search.
  claim if succeeds { result.flow.is_real(district) }
  claim if succeeds {
    out_within(district, result.flow.moves, result.flow.steps(), district.places.size)
      == result.flow.reached
  }

  claim if succeeds { is_quickest(district, result.flow) }

  // So nothing that can be walked gets as many out a step sooner.
  claim every moves: [Move] {
    if succeeds and result.flow.steps() > 0 and can_be_walked(district, moves) {
      out_within(district, moves, result.flow.steps() - 1, district.places.size)
        < result.flow.reached
    }
  }

  var schedule = Schedule.new(district), search = PathSearch.new(district.places.size)
  var underground = 0
  for at, has_way_out in district.has_way_out() {
    if has_way_out { underground += district.places[at].people }
  }

  // Each step reads through the later steps' adopted moves, some 64 in the time of one visit.
  allowed_work = similar.map(known => known.work / 8 - known.flow.steps().pow(2) / 64)
  if similar is some(known) { schedule.adopt(known.flow.moves) }

  // After each step, the places and steps that are spent form a minimum cut.
  var ceilings = Ceilings.new(district)
  while underground > 0 {
    if allowed_work is some(most) and search.work > most {
      return solve_like(district, max_steps, none)
    }

    if schedule.steps >= max_steps { fail TooManySteps.for_any_flow }
    ceilings.add(Cut { deadline: schedule.steps, beyond_until: copy search.spent_until })
    schedule.add_step()
    for at, place in district.places {
      if not place.is_exit { continue }
      underground -= schedule.settle(at)
      underground -= search.fill_exit(edit schedule, at)
    }
  }

  schedule.cancel_meetings()
  evacuation = audit(district, schedule.moves()) catch e {
    panic("the quickest flow failed its audit: {e}")
  }

  if not ceilings.are_met_by(evacuation) {
    panic("the cuts don't show that the flow is the quickest")
  }

  proof nobody_else_gets_out(district, evacuation)
  Solution { flow: evacuation, work: search.work }
}
