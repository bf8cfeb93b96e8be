// Why t never costs points, which Game.tidy claims. The argument has three steps:
// 1. Tidying keeps every shortest way out, so the boot has only lost stairs. spare.tidied claims
//    that.
// 2. A home in such a boot has the same size, climb and light as before, and no more noise.
// 3. So no household earns less, and the score doesn't fall.
import ./comfort { Comfort, is_comfort_of }
import ./family { Family }
import ./game { Game }
import ./layout { Layout }

// Whether these have the same homes with the same climbs, and `after` has no stair that's new.
pub spec fn has_only_lost_stairs(after: Layout, before: Layout) -> Bool {
  after.plan.rooms == before.plan.rooms
    and after.plan.stairs == before.plan.stairs.filter(stair => after.plan.stairs.has(stair))
    and every room_index, way in after.ways_out { way.size == before.ways_out[room_index].size }
}

// This is step 2.
proof fn size_climb_and_light_stay_and_noise_does_not_rise(
  after: Layout,
  before: Layout,
  residents: [Family],
  room_index: Int,
  now: Comfort,
  was: Comfort,
) {
  require has_only_lost_stairs(after, before)
  require is_comfort_of(after, residents, room_index, now)
  require is_comfort_of(before, residents, room_index, was)
  claim now.squares == was.squares and now.climb == was.climb
  claim now.light == was.light
  claim now.noise <= was.noise
}

// This is step 3.
pub proof fn score_does_not_fall(after: Game, before: Game) {
  require has_only_lost_stairs(after.layout, before.layout)
  require identical(after.arrivals, before.arrivals), after.residents == before.residents
  claim after.score() >= before.score()

  spec later = after.households()
  spec earlier = before.households()
  prove every i, household in earlier { later[i].earnings() >= household.earnings() } by {
    if before.residents.find(household.family) is some(room_index)
        and later[i].home is some(now)
        and household.home is some(was) {
      size_climb_and_light_stay_and_noise_does_not_rise(
        after.layout, before.layout, before.residents, room_index, now, was,
      )
    }
  }
}
