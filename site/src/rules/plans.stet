// Plans, which make room for a copy by moving others, and evict nobody.
import ./cluster { Cluster }
import ./model { Move }
import ./search

// How many moves may come before the stuck copy's own.
pub const max_moves = 4

// The cluster as it would be after these moves, or none if one of them would be refused. They're
// made one at a time, so each copy has room on its new machine before it leaves its old one.
pub fn rehearse(cluster: Cluster, moves: [Move]) -> Cluster? {
  claim if result is some(after) { stops_nothing(cluster, after) }

  var trial = copy cluster
  for move in moves {
    trial.place(move.name, move.to) catch _ { return none }
  }

  trial
}

spec fn stops_nothing(before: Cluster, after: Cluster) -> Bool {
  every name, was in before.replicas {
    was.host is none or after.replicas.get(name)?.host is not none
  }
}

pub fn propose(cluster: Cluster, name: Str) -> List<Move>? {
  moves = try search.find_moves(cluster, name, max_moves)
  if rehearse(cluster, moves) is none { panic("the search proposed a move that breaks a rule") }
  moves
}
