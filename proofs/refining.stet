// Why adding directions can only grow the inner polygon and shrink the outer one.

part of proved

proof fn polygons_close_in(coarse: Outline, fine: Outline, seen: [Point]) {
  require refines(fine, coarse, seen)
  claim covers(corners_at(fine.inner()), corners_at(coarse.inner()))
  claim covers(coarse.outer(), fine.outer())

  lines_are_kept(coarse, fine, seen)
  prove coarse.summarizes(coarse.farthest)
  more_points_cover(fine.inner(), coarse.inner())
}

// In a direction that they share, two summaries of one stream keep the same point.
proof fn lines_are_kept(coarse: Outline, fine: Outline, seen: [Point]) {
  require refines(fine, coarse, seen)
  claim every i, kept in coarse.farthest {
    any k, same in fine.farthest {
      same == kept and fine.directions.list[k] == coarse.directions.list[i]
    }
  } by {
    if fine.directions.list.find(coarse.directions.list[i]) is some(at) {
      only_one_is_farthest(kept, fine.farthest[at], coarse.directions.list[i])
    }
  }

  same_ways_are_members(fine.directions.list, coarse.directions.list)
}
