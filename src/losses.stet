// What it would cost to lose each flight of stairs, found by solving the district again for each.
import parallel
import ./district { District }
import ./quickest { Solution }
import ./today { TodaysSigns }
import ./turning_back

// What happens if this flight of stairs is closed too. The times are clearing times.
pub data Loss {
  stairs: Size,
  cut_off: Int,
  turned_back: Int,
  quickest_steps: Int,
  today_steps: Int,
}

// Every open flight of stairs. They're ranked by the people cut off, then by the time under today's
// signs, and then by their order in the plan.
pub fn rank(district: District, today: TodaysSigns, max_steps: Int) -> List<Loss> {
  var flights = List<Size>()
  for at, passage in district.passages {
    if passage.kind == :stairs and not passage.is_closed { flights.push(at) }
  }

  // Most people can keep the routes that they have now, which pays if there are several flights.
  // It's only a start, so taking too many steps is no reason to refuse.
  now = if flights.size > 1 {
    some(quickest.solve(district, max_steps)) catch _ { none }
  } else {
    none
  }

  losses = parallel.map(flights, stairs => loss_of(district, today, stairs, max_steps, now))
  losses.sorted_by(loss => (-loss.cut_off, -loss.today_steps))
}

fn loss_of(
  district: District,
  today: TodaysSigns,
  stairs: Size,
  max_steps: Int,
  now: read Solution?,
) -> Loss {
  // The numbers come from the same calls as they would with `--close` and this flight's name.
  claim if succeeds {
    result.stairs == stairs
      and any District.with_closed(base, names) returned closed {
        base == district
          and names == [district.passages[stairs].name]
          and (any solve_from(_, solved, _) returned solution {
            solved == closed
              and result.cut_off == solution.flow.cut_off
              and result.quickest_steps == solution.flow.steps()
          })
          and (any turning_back.follow(walked, signs, _) returned flow {
            walked == closed and signs == today and result.today_steps == flow.steps()
          })
          and result.turned_back == today.turned_back(closed).sum()
      }
  }

  without = district.with_closed([district.passages[stairs].name]) catch _ {
    panic("the name is that of a passage")
  }

  fastest = solve_from(now, without, max_steps).flow
  Loss {
    stairs,
    cut_off: fastest.cut_off,
    turned_back: today.turned_back(without).sum(),
    quickest_steps: fastest.steps(),
    today_steps: turning_back.follow(without, today, max_steps).steps(),
  }
}

fn solve_from(now: read Solution?, district: District, max_steps: Int) -> Solution {
  claim if succeeds {
    quickest.solve(district, _) returned result
      or quickest.solve_like(district, _, _) returned result
  }

  known = now else return quickest.solve(district, max_steps)
  quickest.solve_like(district, max_steps, known)
}
