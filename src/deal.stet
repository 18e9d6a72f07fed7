// Fills a game's dishes.
import random { Rng }
import ./cage { size_of }
import ./foods { Food }
import ./game { HamsterCount, TripCount }
import ./limits { most_morsels_per_trip }
import ./turn_order { dishes_per_trip, picks_per_dish }

// Returns every trip's dishes, in the order that they're served.
pub fn deal_dishes(hamsters: HamsterCount, trips: TripCount, edit rng: Rng) -> List<List<Food>> {
  claim result.size == trips * dishes_per_trip and size_of(result) <= trips * most_morsels_per_trip

  var dishes = List<List<Food>>()
  for trip in 0..trips {
    invariant size_of(dishes) <= trip * most_morsels_per_trip

    dishes.append(deal_trip(hamsters, edit rng))
  }

  dishes
}

// Each dish has a morsel to spare, so that even the last picker has a choice.
fn deal_trip(hamsters: HamsterCount, edit rng: Rng) -> List<List<Food>> {
  claim result.size == dishes_per_trip and size_of(result) <= most_morsels_per_trip

  dish_size = hamsters * picks_per_dish + 1
  var morsels = List.filled_by(dishes_per_trip * dish_size, at => Food.all[at % Food.all.size])
  rng.shuffle(edit morsels)
  morsels.chunks(dish_size).map(dish => copy dish)
}
