// The computer's move, at either skill. Choosing a morsel is left to gentle.stet or sharp.stet.
import ./cage { Seat }
import ./cast { cast }
import ./game { Move }
import ./gentle
import ./limits { most_morsels }
import ./manners { is_gentle, wastes_no_room }
import ./memory { Memory }
import ./sharp
import ./sight { Sight }

pub type Skill = sharp | gentle

// `thwarted` is the rival for whose sake the hamster passed over the move that it liked best.
pub data Decision { move: Move, thwarted: Seat? = none }

// It isn't given the game, and can't reach outside, so it knows only what it sees and remembers.
pub fn decide(sight: Sight, memory: Memory, skill: Skill = :sharp) -> Decision uses nothing {
  require sight.seat < memory.cheeks.size <= cast.size
  proved require every cheeks in memory.cheeks { cheeks.size() <= most_morsels }
  claim sight.invites(result.move)
  claim if result.thwarted is some(rival) { rival < memory.cheeks.size }
  claim if skill == :gentle { is_gentle(result, sight, memory.cheeks[sight.seat]) }
  claim if skill == :sharp {
    wastes_no_room(result.move, sight, memory.cheeks[sight.seat])
  }

  claim never panics except ["deep recursion"]
  claim terminates

  match sight.task {
    :pick(_) | :grab(_) => match skill {
      :sharp => sharp.choose(sight, memory.cheeks, cast[sight.seat])
      :gentle => Decision { move: gentle.choose(sight, memory.cheeks[sight.seat]) }
    }
    :unload => Decision { move: :unload_best }
  }
}
