import ./cheeks { Cheeks }
import ./turn_order { Turn }

// The first dish is corn x2, apple, seed and berry.
fn duel(humans: Size, trips: game.TripCount = 1) -> Timeline {
  Timeline(Game(2, trips, seed: 1), humans)
}

fn Timeline.play_all(edit self, moves: [Move]) {
  for move in moves { _ = @play(move) }
}

test "an undo takes the computer's moves with it, and the computer forgets them" {
  var timeline = duel(humans: 1)
  timeline.play_all([:tuck(:corn, :left), :tuck(:apple, :right)])
  expect timeline.undo() == 0
  expect timeline.game.cage == duel(humans: 1).game.cage
  expect timeline.memory.cheeks == [Cheeks(), Cheeks()]
}

test "undos go back through everyone's moves, three to a trip" {
  var timeline = duel(humans: 2)
  timeline.play_all([:tuck(:corn, :left), :tuck(:apple, :right), :tuck(:corn, :left), :go_home])
  for seat in [1, 0, 1] { expect timeline.undo() == seat }
  expect timeline.undo() fails :none_left
  expect timeline.game.turn() == Turn { seat: 1, task: :pick(0) }
}

test "a refused move can't be undone, and a refused undo isn't spent" {
  var timeline = duel(humans: 2)
  expect timeline.play(:tuck(:nut, :left)) fails :not_offered(:nut)
  expect timeline.undo() fails :nothing_to_undo
  expect timeline.undos_left == 3
}

test "with no undos and no moves, it's the undos that are said to be lacking" {
  var timeline = duel(humans: 2)
  for _ in 0..3 {
    timeline.play_all([:go_home])
    expect timeline.undo() == 0
  }

  expect timeline.undo() fails :none_left
}

test "a whole auto is one move, which the next person can take back" {
  var timeline = duel(humans: 2)
  timeline.play_all([:tuck(:corn, :left), :tuck(:apple, :right), :tuck(:corn, :left)])
  timeline.play_all([:go_home, :go_home, :unload_best])
  expect timeline.undo() == 0
  expect timeline.game.cage.hamsters[0].cheeks == Cheeks([:corn, :corn])
  expect timeline.game.cage.hamsters[0].points() == 0
}

test "one undo takes back all that a name unloaded, until the trip is scored" {
  var timeline = duel(humans: 2)
  timeline.play_all([:tuck(:corn, :left), :tuck(:apple, :right), :tuck(:corn, :right)])
  timeline.play_all([:go_home, :go_home, :unload_food(:corn)])
  expect timeline.undo() == 0
  expect timeline.game.cage.hamsters[0].cheeks == Cheeks([:corn], [:corn])
  expect timeline.memory.cheeks[0] == Cheeks([:corn], [:corn])
  expect timeline.game.cage.hamsters[0].points() == 0

  timeline.play_all([:unload_food(:corn), :unload_food(:apple)])
  expect timeline.undo() fails :nothing_to_undo
}

test "a scored trip stands, whoever ended it, and the next has three undos and no more" {
  var timeline = duel(humans: each(1, 2), trips: 2)
  for _ in 0..each(0..=3) {
    timeline.play_all([:go_home])
    _ = timeline.undo()
  }

  timeline.play_all([:go_home, :go_home])
  expect timeline.game.trip == 1 and timeline.undos_left == 3
  expect timeline.undo() fails :nothing_to_undo
}
