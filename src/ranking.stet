// Places the anglers or the teams by their totals. standings.stet and team_standings.stet each
// claim what that has to come to.

pub trait Contender {
  points(self) -> Size
  has_fish(self) -> Bool
  in_place(self, place: Int?) -> Self
}

// Gives the leader first. Those who are tied share a place and keep their order, and an empty bag
// has no place.
pub fn ranked<T: Contender>(contenders: [T]) -> List<T> {
  // Nobody is lost, repeated or changed, apart from their place.
  claim is_permutation(result.map(it => it.in_place(none)), contenders.map(it => it.in_place(none)))

  claim every later in 0..result.size {
    every earlier in 0..later { result[earlier].points() >= result[later].points() }
  }

  claim every it in result {
    ahead = result.count(other => other.points() > it.points())
    it == it.in_place(if it.has_fish() { some(1 + ahead) } else { none })
  }

  placed = contenders.map(it => {
    ahead = contenders.count(other => other.points() > it.points())
    it.in_place(if it.has_fish() { ahead + 1 } else { none })
  })

  placed.sorted_by(it => -it.points())
}
