// Chooses a sign for each place, at the least total cost of any that never lead in a circle. That's
// a minimum arborescence, which Edmonds' algorithm finds.
import ./signs { Sign }

// A sign that could hang at a place.
pub data Offer { place: Size, sign: Sign, cost: Int }

// A place with no offer gets no sign, and some offers have to lead from every other to such a
// place.
pub fn choose(place_count: Size, offers: [Offer]) -> List<Sign?> {
  var is_settled = List.filled(place_count, true)
  for offer in offers { is_settled[offer.place] = false }

  // Going by the shortlist's order keeps all of a circle's signs, but for the one where it's left.
  listed = shortlist(place_count, offers)
  var chosen = List<Sign?>.filled(place_count, none)
  while listed.first_where(offer => not is_settled[offer.place] and is_settled[offer.sign.to])
      is some(next) {
    chosen[next.place] = next.sign
    is_settled[next.place] = true
  }

  chosen
}

// Lists each place's cheapest offer. Whenever those make a circle, its places become one group,
// and the cheapest offer that leaves the group is listed too.
fn shortlist(place_count: Size, offers: [Offer]) -> List<Offer> {
  // A group goes by one of its places. Its offers cost what they'd add to those already listed.
  var group_of = List.filled_by(place_count, place => Size(place))
  var leaving = List.filled(place_count, List<Offer>())
  var leads_to = List<Size?>.filled(place_count, none)
  for offer in offers { leaving[offer.place].push(offer) }

  var listed = List<Offer>()
  for group in 0..place_count {
    while leaving[group].min_by(offer => offer.cost) is some(cheapest) {
      listed.push(cheapest)
      for edit offer in leaving[group] { offer.cost -= cheapest.cost }

      var beyond = Set<Size>(), end = group_of[cheapest.sign.to]
      while leads_to[end] is some(place) {
        beyond.add(end)
        end = group_of[place]
      }

      if end != group {
        leads_to[group] = cheapest.sign.to
        break
      }

      for other in beyond { leaving[group].append(replace(edit leaving[other], [])) }
      for edit other in group_of {
        if beyond.has(other) { other = group }
      }

      leaving[group].retain(offer => group_of[offer.sign.to] != group)
    }
  }

  listed
}
