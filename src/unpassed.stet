// Leaves today's signs alone at the places that nobody passes, since every change costs money.
import ./cheapest_signs { Offer }
import ./district { District }
import ./network { Network }
import ./signs { Sign, Signs }
import ./today { TodaysSigns }

// The signs that the search `found`, with today's in their place where nobody passes. One of
// today's can't stay if it's blocked, and those that lead to it may then make a circle, so this
// changes as few as it takes for all the signs to lead to the street.
pub fn keep_todays_signs(district: District, found: Signs, today: TodaysSigns) -> Signs {
  is_passed = passed_places(district, found)
  network = Network.of(district)
  var offers = List<Offer>()
  for place, sign in found.at {
    if is_passed[place] or sign is none { continue }
    for rank, choice in choices_at(district, network, found, place) {
      // One more change outweighs all the ranks together.
      cost = if choice == today.at[place] { 0 } else { network.ways.size + rank }
      offers.push(Offer { place, sign: choice, cost })
    }
  }

  var at = cheapest_signs.choose(found.at.size, offers)
  for place, sign in found.at {
    if is_passed[place] { at[place] = sign }
  }

  Signs.of(district, at) else panic("the signs that were left as they are failed their check")
}

// Says for each place whether anyone starts there, or comes to it by following the signs.
fn passed_places(district: District, signs: Signs) -> List<Bool> {
  var is_passed = district.places.map(place => place.people > 0)
  for place in signs.farthest_first() {
    if is_passed[place] and signs.at[place] is some(sign) { is_passed[sign.to] = true }
  }

  is_passed
}

// The signs that could hang at a place: the one that was found, and then the others, shortest walk
// first. None of them is blocked.
fn choices_at(district: District, network: Network, found: Signs, place: Size) -> List<Sign> {
  first = found.at[place] else panic("a place with a way out has a sign")
  others = network.real_choices(place)
    .map(id => Sign { passage: network.ways[id].passage, to: network.ways[id].to })
    .filter(sign => sign != first)

  [first] + others.sorted_by(sign => steps_to_street(district, found, sign))
}

// How long the walk is for someone who takes this passage, and then follows the signs.
fn steps_to_street(district: District, signs: Signs, first: Sign) -> Int {
  var next: Sign? = first, steps = 0
  while next is some(sign) {
    steps += district.passages[sign.passage].travel_steps(district.step)
    next = signs.at[sign.to]
  }

  steps
}
