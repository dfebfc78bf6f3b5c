// Chooses the signs to propose. With no sign line in the plan, they're the ones that the search
// finds. Otherwise signs already hang, and every change costs money, so:
//
// 1. The repaired signs, which are today's with the blocked ones turned, are the ones to beat.
// 2. Their challenger is the best that can be found.
// 3. People follow the challenger if it saves time, and otherwise the repaired signs.
// 4. Where nobody then passes, today's signs are left as they are.
import ./crowd { Crowd }
import ./district { District }
import ./nearest_exit { nearest_exit_signs }
import ./score { Score }
import ./sign_search
import ./signs { Signs }
import ./today { TodaysSigns }
import ./unpassed { move_people_alike }

// `today_if_any` is none for a plan with no sign line.
pub fn propose(district: District, today_if_any: TodaysSigns?, max_steps: Int) -> Signs {
  // With no sign line, the proposal is what the search finds.
  claim if succeeds and today_if_any is none { sign_search.improve(district, _, _) returned result }

  // Otherwise people move as under the challenger if that saves time, and else as under the
  // repaired signs. So leaving a sign where nobody passes never changes a time or a count.
  claim if succeeds and today_if_any is some(today) {
    any saves_time(compared_in, challenger, repaired, _) returned is_saving {
      compared_in == district
        and TodaysSigns.repaired(today, district) returned repaired
        and (any sign_search.improve(searched_in, _, _) returned searched {
          searched_in == district
            and challenger_of(district, repaired, searched, _) returned challenger
        })
        and move_people_alike(district, if is_saving { challenger } else { repaired }, result)
    }
  }

  searched = sign_search.improve(district, nearest_exit_signs(district), max_steps)
  today = today_if_any else return searched
  repaired = today.repaired(district)
  challenger = challenger_of(district, repaired, searched, max_steps)
  chosen = if saves_time(district, challenger, repaired, max_steps) {
    challenger
  } else {
    // It's a tie. If a sign that nobody passes has to change, the challenger's is the one to
    // prefer.
    unpassed.where_passed(district, repaired, elsewhere: challenger.at)
  }

  unpassed.keep_todays_signs(district, chosen, today)
}

// The best signs that can be found, which are never worse than the repaired ones. In a large
// district the search can miss what those have, and then they're the better place to start from.
// Polishing them may gain nothing, so the challenger still has to show that it saves time.
fn challenger_of(district: District, repaired: Signs, searched: Signs, max_steps: Int) -> Signs {
  claim if succeeds {
    (saves_time(district, repaired, searched, _) returned false and result == searched)
      or (saves_time(district, repaired, searched, _) returned true
        and sign_search.polish(district, repaired, _) returned result)
  }

  if not saves_time(district, repaired, searched, max_steps) { return searched }
  sign_search.polish(district, repaired, max_steps)
}

// Signs that take too many steps lose to any that don't, so the repaired ones cause no refusal.
fn saves_time(district: District, signs: Signs, others: Signs, max_steps: Int) -> Bool {
  score = score_within(district, signs, max_steps) else return false
  other_score = score_within(district, others, max_steps) else return true
  score < other_score
}

fn score_within(district: District, signs: Signs, max_steps: Int) -> Score? {
  some(Crowd.new(district, signs, max_steps).score()) catch _ { none }
}
