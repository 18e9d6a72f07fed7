// The rules of play: what a hamster may do on its turn, and what comes of it. The deal, the order
// of turns, the winners and the argument that every game ends each have a module of their own.
import random { Rng }
import ./account { accounts_for, accounts_join }
import ./cage { Cage, Seat, unloaded_best, unloaded_in_order }
import ./cheeks { Cheeks, Side }
import ./deal { deal_dishes }
import ./ending { most_moves_per_trip, moves_for, moves_left, moves_per_grab, moves_per_spill }
import ./fair_play { is_fair, keeps_all_but, only_spills }
import ./foods { Food }
import ./limits { most_hamsters, most_trips }
import ./odds { die_faces }
import ./turn_order {
  Task, Turn, are_in_order, dishes_per_trip, grabs_after_spill, is_served, turns_of_trip,
}

pub type HamsterCount = Int where 2 <= it <= most_hamsters
pub type TripCount = Int where 1 <= it <= most_trips

pub type Move = tuck(Food, Side) | go_home | pass | unload(Side) | unload_food(Food) | unload_best

// What everyone at the dish can see happening.
pub type Event =
  | picked(Seat, Food, Side)
  | rolled(Seat, roll: Int, strain: Int)
  | spilled(Seat, Food, Side)
  | grabbed(Seat, Food, Side)
  | went_home(Seat)
  | unloaded(Seat, List<Side>)
  | trip_ended(trip: Size)

pub type Refusal =
  | game_over
  | not_now(Task)
  | not_offered(Food)
  | empty_cheek(Side)
  | not_carried(Food)
  | buried(Food)

pub type Game {
  pub readonly cage: Cage,
  pub readonly trips: TripCount,
  pub readonly trip: Size = 0,
  pub readonly gone_home: List<Seat> = [],
  pub readonly spilled: List<Food> = [],  // the morsels in the dish that a grab may take
  pub readonly turns: List<Turn>,  // what's left of this trip, starting with the current turn
  die: Rng,
}
  claim 2 <= @cage.hamsters.size <= most_hamsters and @trip < @trips
  claim @cage.dishes.size == @trips * dishes_per_trip
  claim every hamster in @cage.hamsters { hamster.burrow.size == @trips }
  claim are_in_order(@turns, @cage.hamsters.size, @trip)

  // Whatever may be grabbed is really in the dish.
  claim if @turns.first() is some(Turn { task: :grab(dish), .. }) {
    every food: Food { @spilled.count_of(food) <= @cage.dishes[dish].count_of(food) }
  }

  // A hamster's last turn of a trip isn't over until its cheeks are empty.
  claim every seat, hamster in @cage.hamsters {
    if seat < @cage.hamsters.size - @turns.size { hamster.cheeks.size() == 0 }
  }

pub fn Game.new(hamsters: HamsterCount, trips: TripCount, seed: Int) -> Game {
  claim never panics
  claim result.turn() is some(Turn { task: :pick(_), .. })
  claim result.gone_home.is_empty()
  claim result.cage.hamsters.size == hamsters and result.trips == trips and result.trip == 0
  claim every hamster in result.cage.hamsters { hamster.cheeks.size() == 0 }
  claim moves_left(result) <= trips * most_moves_per_trip

  var rng = random.new(seed)
  dishes = deal_dishes(hamsters, trips, edit rng)
  Game { cage: Cage(dishes, hamsters, trips), trips, turns: turns_of_trip(hamsters, 0), die: rng }
}

// Returns none once the game is over.
pub fn Game.turn(self) -> Turn? { @turns.first() }

// Returns the turns of this trip that will follow the current one, as things stand.
pub fn Game.later_turns(self) -> List<Turn> {
  require @turn() is not none
  claim result == @turns[1..].filter(turn => not @is_idle(turn))

  @turns[1..].filter(turn => not @has_nothing_to_do(turn))
}

// Returns the one dish that's on show besides this one, or none if this is the trip's last.
pub fn Game.dish_after(self, dish: Size) -> [Food]? {
  if (dish + 1) % dishes_per_trip == 0 { none } else { @cage.dishes[dish + 1] }
}

// Makes a move for the hamster whose turn it is.
pub fn Game.play(edit self, move: Move) -> List<Event> {
  claim every food: Food { @cage.count(food) == (old @cage).count(food) }
  claim succeeds == (old self).allows(move)
  claim if fails { identical(self, old self) }
  claim never panics except ["deep recursion"]
  claim terminates

  // Every game ends, and not before each trip has been made and each cheek emptied.
  claim if succeeds { moves_left(self) < moves_left(old self) }
  claim if succeeds and @turn() is none { @trip == @trips - 1 and @cage.carried() == 0 }
  claim @trips == old @trips
  claim @trip == old @trip or (@trip == old @trip + 1 and @cage.carried() == 0)
  claim if @trip != old @trip { moves_left(self) <= (@trips - @trip) * most_moves_per_trip }

  // A move ends with a trip's scores just when it ends that trip.
  claim if succeeds {
    (result.last() is some(:trip_ended(_))) == (@trip != old @trip or @turn() is none)
  }

  // Nobody is asked for a move when they have nothing to do.
  claim if succeeds and @turn() is some(next) { not @is_idle(next) }

  claim if succeeds {
    (old self).turn() is some(turn) and is_fair(old @cage, @cage, turn, move, old @trip)
  }

  claim if succeeds { accounts_for(result, old @cage, @cage) }
  claim if succeeds {
    every event in result {
      if event is :trip_ended(trip) { trip == old @trip }
    }
  }

  claim if move is :unload_best and (old self).turn() is some(Turn { seat, task: :unload }) {
    succeeds
      and unloaded_best((old @cage).hamsters[seat], @cage.hamsters[seat], old @trip)
      and result.first() is some(:unloaded(_, order))
      and unloaded_in_order((old @cage).hamsters[seat], @cage.hamsters[seat], old @trip, order)
  }

  // Naming a food never unloads any other.
  claim if move is :unload_food(named) { keeps_all_but(old @cage, @cage, named) }

  Turn { seat, task } = @turn() else fail Refusal.game_over
  var events: List<Event> = match (task, move) {
    (:pick(dish), :tuck(food, side)) => @pick(seat, dish, food, side)
    (:pick(_), :go_home) => [@go_home(seat)]
    (:grab(dish), :tuck(food, side)) => [@grab(seat, dish, food, side)]
    (:grab(_), :pass) => {
      @end_turn()
      []
    }
    (:unload, :unload(side)) => [@unload(seat, side)]
    (:unload, :unload_food(food)) => [@unload_food(seat, food)]
    (:unload, :unload_best) => [:unloaded(seat, @cage.unload_best(seat, @trip))]
    else => fail Refusal.not_now(task)
  }

  if @move_on() is some(ending) { events.push(ending) }

  events
}

fn Game.pick(edit self, seat: Seat, dish: Size, food: Food, side: Side) -> List<Event> {
  proved require @turn() == Turn { seat, task: :pick(dish) }
  claim if succeeds { moves_left(self) < moves_left(old self) }
  claim if succeeds { accounts_for(result, old @cage, @cage) }
  claim if succeeds {
    every event in result { event is not :trip_ended(_) }
  }

  claim every kind: Food { @cage.count(kind) == (old @cage).count(kind) }
  claim if succeeds {
    is_fair(old @cage, @cage, Turn { seat, task: :pick(dish) }, :tuck(food, side), @trip)
  }

  if not @cage.dishes[dish].has(food) { fail Refusal.not_offered(food) }

  @cage.tuck(seat, side, dish, food)
  @end_turn()
  spec tucked = @cage
  aftermath = @risk_spill(seat, dish)
  proof accounts_join([:picked(seat, food, side)], aftermath, old @cage, tucked, @cage)
  [Event.picked(seat, food, side)] + aftermath
}

fn Game.risk_spill(edit self, seat: Seat, dish: Size) -> List<Event> {
  proved require @has_just_picked(seat, dish)
  claim only_spills(old @cage, @cage, seat, dish)
  claim accounts_for(result, old @cage, @cage)
  claim if (old @cage).hamsters[seat].cheeks.are_comfortable() { identical(self, old self) }

  strain = @cage.hamsters[seat].cheeks.strain()
  if strain == 0 { return [] }

  roll = @die.between(1, die_faces)
  var events: List<Event> = [:rolled(seat, roll, strain)]
  if roll <= strain {
    spills = @spill(seat, dish)
    proof accounts_join(events, spills, old @cage, old @cage, @cage)
    events.append(spills)
  }

  events
}

// Drops morsels until the cheeks are comfortable, and gives each rival a turn to grab one.
fn Game.spill(edit self, seat: Seat, dish: Size) -> List<Event> {
  proved require @has_just_picked(seat, dish)
  claim @cage.hamsters[seat].cheeks.are_comfortable()
  claim only_spills(old @cage, @cage, seat, dish)
  claim accounts_for(result, old @cage, @cage)
  claim moves_left(self) <= moves_left(old self) + moves_per_spill

  var events = List<Event>()
  @spilled.clear()
  while @cage.hamsters[seat].cheeks.strain() > 0 {
    decreases @cage.carried()

    // So far, morsels have only left this hamster's cheeks, from the outside, for this dish.
    invariant only_spills(old @cage, @cage, seat, dish)
    invariant accounts_for(events, old @cage, @cage)
    invariant @cage.dishes[dish] == (old @cage).dishes[dish] + @spilled

    side = @cage.hamsters[seat].cheeks.fuller_side()
    food = @cage.spill(seat, side, dish)
    @spilled.push(food)
    events.push(:spilled(seat, food, side))
  }

  grabs = grabs_after_spill(@cage.hamsters.size, seat, dish)
  prove moves_for(grabs) == moves_per_grab * grabs.size
  @turns = grabs + @turns
  events
}

fn Game.grab(edit self, seat: Seat, dish: Size, food: Food, side: Side) -> Event {
  proved require @turn() == Turn { seat, task: :grab(dish) }
  claim if succeeds { accounts_for([result], old @cage, @cage) }
  claim if succeeds { moves_left(self) < moves_left(old self) }
  claim if succeeds {
    is_fair(old @cage, @cage, Turn { seat, task: :grab(dish) }, :tuck(food, side), @trip)
  }

  at = @spilled.find(food) else fail Refusal.not_offered(food)
  @cage.tuck(seat, side, dish, @spilled.remove(at))
  @end_turn()
  :grabbed(seat, food, side)
}

fn Game.go_home(edit self, seat: Seat) -> Event {
  @gone_home.push(seat)
  :went_home(seat)
}

fn Game.unload(edit self, seat: Seat, side: Side) -> Event {
  proved require @turn() == Turn { seat, task: :unload }
  claim if succeeds { accounts_for([result], old @cage, @cage) }
  claim if succeeds { moves_left(self) < moves_left(old self) }
  claim if succeeds {
    is_fair(old @cage, @cage, Turn { seat, task: :unload }, :unload(side), @trip)
  }

  if @cage.hamsters[seat].cheeks.on(side).is_empty() { fail Refusal.empty_cheek(side) }

  _ = @cage.unload(seat, side, @trip)
  :unloaded(seat, [side])
}

fn Game.unload_food(edit self, seat: Seat, food: Food) -> Event {
  proved require @turn() == Turn { seat, task: :unload }
  claim succeeds == (old @cage).hamsters[seat].cheeks.has_outermost(food)
  claim keeps_all_but(old @cage, @cage, food)
  claim if fails { identical(self, old self) }
  claim every kind: Food { @cage.count(kind) == (old @cage).count(kind) }
  claim if succeeds {
    result is :unloaded(_, _) and accounts_for([result], old @cage, @cage)
  }

  claim if succeeds { moves_left(self) < moves_left(old self) }
  claim if succeeds {
    is_fair(old @cage, @cage, Turn { seat, task: :unload }, :unload_food(food), @trip)
  }

  cheeks = @cage.hamsters[seat].cheeks
  if not cheeks.left.has(food) and not cheeks.right.has(food) { fail Refusal.not_carried(food) }
  if cheeks.left.last() != food and cheeks.right.last() != food { fail Refusal.buried(food) }

  :unloaded(seat, @cage.unload_food(seat, food, @trip))
}

// Skips the turns that have nothing to do, and returns the trip's ending if that was all of them.
fn Game.move_on(edit self) -> Event? {
  claim identical(@cage, old @cage)
  claim @trips == old @trips
  claim @trip == old @trip or (@trip == old @trip + 1 and @cage.carried() == 0)
  claim if @turn() is some(next) { not @is_idle(next) }
  claim result is none or result == :trip_ended(old @trip)
  claim (result is not none) == (@trip != old @trip or @turn() is none)
  claim if @trip != old @trip { moves_left(self) <= (@trips - @trip) * most_moves_per_trip }
  claim moves_left(self) <= moves_left(old self)
  claim if (old self).turn() is some(turn) and (old self).is_idle(turn) {
    moves_left(self) < moves_left(old self)
  }

  claim if @turn() is none { @trip == @trips - 1 and @cage.carried() == 0 }

  while @turn() is some(next) and @has_nothing_to_do(next) {
    decreases @turns.size
    invariant identical(self, old self) or moves_left(self) < moves_left(old self)

    @end_turn()
  }

  if @turns.is_empty() { @end_trip() } else { none }
}

fn Game.has_nothing_to_do(self, turn: Turn) -> Bool {
  claim result == @is_idle(turn)

  match turn.task {
    :pick(_) => @gone_home.has(turn.seat)
    :grab(_) => @gone_home.has(turn.seat) or @spilled.is_empty()
    :unload => @cage.hamsters[turn.seat].cheeks.size() == 0
  }
}

fn Game.end_turn(edit self) {
  proved require @turn() is some(turn) and (turn.task is not :unload or @is_idle(turn))

  _ = @turns.remove(0)
}

fn Game.end_trip(edit self) -> Event {
  claim moves_left(self) <= moves_left(old self)

  ended = @trip
  if @trip + 1 < @trips {
    @trip += 1
    @gone_home.clear()
    @turns = turns_of_trip(@cage.hamsters.size, @trip)
  }

  :trip_ended(ended)
}

// The moves that are open to the hamster whose turn it is.
pub spec fn Game.allows(self, move: Move) -> Bool {
  Turn { seat, task } = @turn() else return false
  match task {
    :pick(dish) => move is :go_home or (move is :tuck(food, _) and @cage.dishes[dish].has(food))
    :grab(_) => move is :pass or (move is :tuck(food, _) and @spilled.has(food))
    :unload => move is :unload_best
      or (move is :unload(side) and not @cage.hamsters[seat].cheeks.on(side).is_empty())
      or (move is :unload_food(food) and @cage.hamsters[seat].cheeks.has_outermost(food))
  }
}

// A turn is skipped if it's at a dish that the hamster has left, or if there's nothing to move.
pub spec fn Game.is_idle(self, turn: Turn) -> Bool {
  if turn.task is :unload {
    @cage.hamsters.get(turn.seat) is some(hamster)
      and hamster.cheeks.left.size + hamster.cheeks.right.size == 0
  } else {
    @gone_home.has(turn.seat) or (turn.task is :grab(_) and @spilled.size == 0)
  }
}

spec fn Game.has_just_picked(self, seat: Seat, dish: Size) -> Bool {
  seat < @cage.hamsters.size <= @turns.size
    and is_served(dish, @trip)
    and @turns[0].task is not :grab(_)
}
