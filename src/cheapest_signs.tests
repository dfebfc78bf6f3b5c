import random
import ./signs { Signs }

fn offer_of(place: Size, to: Size, cost: Int) -> Offer {
  Offer { place, sign: Sign { passage: 0, to }, cost }
}

test "a circle is left where that adds the least, and not by the cheapest way out of it" {
  offers = [offer_of(1, 2, 0), offer_of(1, 0, 5), offer_of(2, 1, 4), offer_of(2, 0, 6)]
  expect choose(3, offers).map(sign => sign?.to) == [none, 2, 0]
}

test "with no offers, there are no signs" {
  expect choose(2, []) == [none, none]
  expect choose(0, []).is_empty()
}

// Tries every offer at each place after those that have been decided.
fn least_cost(offers: [Offer], place_count: Size, decided: [Sign?]) -> Int? {
  if decided.size == place_count { return Signs.partial(decided).map(_ => 0) }

  here = offers.filter(offer => offer.place == decided.size)
  if here.is_empty() {
    return least_cost(offers, place_count, copy decided + [none])
  }

  here
    .filter_map(offer => {
      some(offer.cost + try least_cost(offers, place_count, copy decided + [some(offer.sign)]))
    })
    .min()
}

test "no signs without a circle cost less than the chosen ones" (seed: u64) {
  var rng = random.new(seed), offers = List<Offer>()
  place_count = rng.between(2, 8)
  var order = List.filled_by(place_count, place => Size(place))
  rng.shuffle(edit order)

  // Each place has a dear offer that leads toward the first, and cheaper ones that lead anywhere.
  for at in rng.between(1, 2)..place_count {
    var ends: List<(Size, Int)> = [(order[rng.below(at)], rng.below(12))]
    for _ in 0..rng.below(4) {
      ends.push((order[(at + rng.between(1, place_count - 1)) % place_count], rng.below(5)))
    }

    for (to, cost) in ends {
      offers.push(Offer { place: order[at], sign: Sign { passage: offers.size, to }, cost })
    }
  }

  chosen = choose(place_count, offers)
  taken = offers.filter(offer => chosen[offer.place] == offer.sign)
  expect Signs.partial(chosen) is not none
  expect Set.of(taken.map(offer => offer.place)) == Set.of(offers.map(offer => offer.place))
  expect taken.sum(offer => offer.cost) == least_cost(offers, place_count, [])
}
