// The command: reads the arguments and the plan, and prints what was asked for.
import cli
import io
import system
import ./crowd
import ./cut { is_quickest }
import ./district { District, Measure, UnknownPassage }
import ./evacuation { Evacuation }
import ./listings
import ./losses
import ./nearest_exit { are_nearest, nearest_exit_signs }
import ./network { TooManySteps }
import ./plan
import ./proposal { propose }
import ./quickest
import ./report { Approach }
import ./sign_search
import ./signed_flow { is_quickest_under, keeps_to }
import ./signs { Signs }
import ./today { Circle, TodaysSigns }
import ./turning_back
import ./walkable { stays_out_of }
import ./widening

// Finds the least time needed to empty an underground district, and how much fixed signs give away.
data Options {
  plan: cli.FileOrDash,       // the district's plan, or - for standard input
  close: List<Text>,          // treat this passage as closed
  widen: Measure = 1,         // how many metres to try adding to each flight of stairs
  show: Show = :report,       // what to print; all but report and proposed are CSV
  max_steps: Size = 100_000,  // give up on an evacuation that takes more time steps than this
}

Options is cli.Cli {
  plan as "PLAN", close as "--close NAME", widen as "--widen METRES", show as "--show"
}

type Show = report | passages | quickest | signed | today | losses | proposed
type NotUtf8 {}
type NoArea {}

spec fn is_what_signs_give(signs: Signs, district: District, evacuation: Evacuation) -> Bool {
  evacuation.is_real(district)
    and keeps_to(signs, evacuation.moves)
    and is_quickest_under(signs, district, evacuation)
}

// What happens under today's signs. `turned_back` has a count for each place.
type TodaysOutcome { flow: Evacuation, turned_back: List<Int> }

fn TodaysOutcome.of(
  district: District,
  today_if_any: TodaysSigns?,
  max_steps: Int,
) -> TodaysOutcome? {
  today = try today_if_any
  TodaysOutcome {
    flow: turning_back.follow(district, today, max_steps),
    turned_back: today.turned_back(district),
  }
}

// `today_if_any` is none for a plan with no sign line.
fn full_report(district: District, today_if_any: TodaysSigns?, options: Options) -> Text {
  claim before report.head_count(_, counted) { counted.is_real(district) }
  claim before report.times(timed, _) { timed == district }
  claim before report.times(_, rows) {
    (every row in rows { row.evacuation.is_real(district) }) and any row in rows {
      row.title == "Quickest possible" and is_quickest(district, row.evacuation)
    }
  }

  claim before report.times(_, rows) {
    any nearest_exit_signs(_) returned signs {
      are_nearest(signs, district) and any row in rows {
        row.title == "Nearest-exit signs" and is_what_signs_give(signs, district, row.evacuation)
      }
    }
  }

  // Today's signs are timed in the district as `--close` left it, and they're only ever quicker
  // than the proposed ones if someone turns back. That holds because it's checked below.
  claim before report.times(_, rows) {
    if today_if_any is some(today) {
      rows.size == 4
        and rows[1].title == "Proposed signs"
        and rows[3].title == "Today's signs"
        and (any turning_back.follow(walked, followed, _) returned flow {
          walked == district and followed == today and rows[3].evacuation == flow
        })
        and (rows[1].evacuation.steps() <= rows[3].evacuation.steps()
          or today.turned_back(district).sum() > 0)
    } else {
      rows.size == 3
    }
  }

  // No more people turn back than reach the street.
  claim before report.turned_back(_, counts) {
    any report.head_count(_, counted) returned _ { counts.sum() <= counted.reached }
  }

  // The counts at each exit are those of the flows that were timed.
  claim before report.exits(_, rows) { report.times(_, rows) returned _ }

  // The stairs are ranked, and their savings given, against the quickest flow.
  claim before widening.rank(_, now, _) {
    now.flow.is_real(district) and is_quickest(district, now.flow)
  }

  claim before report.stairs_to_widen(_, now, _, _) {
    now.is_real(district) and is_quickest(district, now)
  }

  // The time given away is measured from the quickest flow, and is never less than nothing.
  claim before report.given_away(_, best, other) {
    best.is_real(district) and is_quickest(district, best) and 0 < best.steps() <= other.steps()
  }

  // The signs that are listed are the ones whose times were given.
  claim before report.sign_list(_, signs, _) {
    signs.suit(district)
      and signs.cover(district)
      and (any report.given_away(_, _, other) returned _ {
        is_what_signs_give(signs, district, other)
      })
      and any report.times(_, rows) returned _ {
        any row in rows {
          row.title == "Proposed signs" and is_what_signs_give(signs, district, row.evacuation)
        }
      }
  }

  solution = quickest.solve(district, options.max_steps)
  fastest = solution.flow
  head_count = report.head_count(district, fastest)
  if fastest.reached == 0 { return head_count }

  nearest_signs = nearest_exit_signs(district)
  proposed_signs = propose(district, today_if_any, options.max_steps)
  nearest = crowd.follow(district, nearest_signs, options.max_steps)
  signed = crowd.follow(district, proposed_signs, options.max_steps)
  todays_outcome = TodaysOutcome.of(district, today_if_any, options.max_steps)
  var approaches: List<Approach> = [
    Approach { title: "Quickest possible", evacuation: fastest },
    Approach { title: "Proposed signs", evacuation: signed },
    Approach { title: "Nearest-exit signs", evacuation: nearest },
  ]
  var turned_back_table: Text? = none
  if todays_outcome is some(outcome) {
    if outcome.turned_back.sum() == 0 and outcome.flow.steps() < signed.steps() {
      panic("the proposed signs are slower than today's")
    }

    approaches.push(Approach { title: "Today's signs", evacuation: outcome.flow })
    turned_back_table = report.turned_back(district, outcome.turned_back)
  }

  gains = widening.rank(district, solution, options.widen)
  sections: List<Text?> = [
    head_count,
    report.times(district, approaches),
    report.given_away(district, fastest, signed),
    turned_back_table,
    report.stairs_to_widen(district, fastest, options.widen, gains),
    report.exits(district, approaches),
    report.sign_list(district, proposed_signs, today_if_any),
  ]
  sections.filter_map(section => section).join("\n")
}

// The two listings that follow today's signs, even in a plan with no sign line.
fn try_todays_signs(district: District, today: TodaysSigns, options: Options) -> Text {
  if options.show == :losses {
    listings.lost_stairs(district, losses.rank(district, today, options.max_steps))
  } else {
    listings.moves(district, turning_back.follow(district, today, options.max_steps))
  }
}

fn answer(plan_bytes: [u8], options: Options) -> Text {
  claim before listings.moves(district, evacuation) { evacuation.is_real(district) }

  // A listing shows the flow that was asked for.
  claim before listings.moves(district, evacuation) {
    if options.show == :quickest {
      is_quickest(district, evacuation)
    } else if options.show == :today {
      turning_back.follow(district, _, _) returned evacuation
    } else {
      any propose(_, _, _) returned signs { is_what_signs_give(signs, district, evacuation) }
    }
  }

  // Nobody enters a passage that --close names, in any flow that's listed or timed.
  claim before listings.moves(district, evacuation) {
    stays_out_of(district, evacuation.moves, options.close)
  }

  claim before report.times(district, approaches) {
    every approach in approaches {
      stays_out_of(district, approach.evacuation.moves, options.close)
    }
  }

  // `--close` never changes today's signs.
  claim before TodaysSigns.of(planned) { plan.parse(_) returned planned }

  // Today's signs have a part in the proposal just when the plan has a sign line.
  claim before propose(district, today_if_any, _) {
    (today_if_any is not none) == district.has_sign_lines()
  }

  // The search never returns slower signs than it starts from, so it has to start from these.
  claim before sign_search.improve(district, start, _) { are_nearest(start, district) }

  planned = plan.parse(plan_bytes.utf8() else fail NotUtf8 {})
  if not planned.places.any(place => place.is_area) { fail NoArea {} }

  // Only sign lines can make a circle, so without any, today's signs wait until they're asked for.
  today_if_any = if planned.has_sign_lines() { some(TodaysSigns.of(planned)) } else { none }
  district = planned.with_closed(options.close)
  match options.show {
    :report => full_report(district, today_if_any, options)
    :passages => listings.passages(district)
    :quickest => listings.moves(district, quickest.solve(district, options.max_steps).flow)
    :signed => {
      signs = propose(district, today_if_any, options.max_steps)
      listings.moves(district, crowd.follow(district, signs, options.max_steps))
    }
    :today | :losses =>
      try_todays_signs(district, today_if_any else TodaysSigns.of(planned), options)
    :proposed => {
      signs = propose(district, today_if_any, options.max_steps)

      // If nobody gets out, the report lists no signs.
      if crowd.follow(district, signs, options.max_steps).reached == 0 { return "" }
      listings.sign_lines(district, signs)
    }
  }
}

fn too_many_steps(cause: TooManySteps, max_steps: Int) -> Text {
  what = match cause {
    :for_any_flow => "emptying the district"
    // The search's signs are never slower.
    :for_these_signs => "following signs to the nearest exit"
    :for_todays_signs => "following today's signs"
  }

  "{what} takes over {max_steps} steps: use a longer step, or raise --max-steps"
}

fn complain(exit_code: u8, message: Str) -> u8 {
  io.report(exit_code, "upstreet: {system.unquoted_line(message)}")
}

fn main() -> u8 {
  options = cli.read<Options>("upstreet") catch e { return cli.report(e) }
  plan_bytes = io.reader_or_stdin(options.plan.path()).read_all() catch e {
    return complain(2, "{e}")
  }

  output = answer(plan_bytes, options) catch e {
    return match e {
      NotUtf8(_) => complain(1, "the plan has to be saved as UTF-8")
      plan.Mistake(mistake) => complain(1, "line {mistake.line_number}: {mistake.message}")
      NoArea(_) => complain(1, "the plan has no area line, so it doesn't say where anyone is")
      Circle(circle) => complain(1, "today's signs lead in a circle: {circle.places.join(", ")}")
      UnknownPassage(passage) => complain(2, "--close: no passage is named '{passage.name}'")
      widening.TooWide(wide) => complain(2, "--widen would make '{wide.stairs}' over 10000 m wide")
      TooManySteps(cause) => complain(1, too_many_steps(cause, options.max_steps))
    }
  }

  io.with_stdout(print => print(output)) catch e {
    return complain(3, "the output is incomplete: {e}")
  }

  0
}
