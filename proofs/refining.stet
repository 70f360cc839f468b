// Why adding directions can only grow the inner polygon and shrink the outer one.

import ../outline { Outline }
import ../plane { Point }
import ../terms { corners_at, has_ways_of, is_enclosed }
import ./extremes { only_one_is_farthest }
import ./nesting { covers, more_points_cover }
import ./shortest { same_ways_are_members }

pub proof fn polygons_close_in(coarse: Outline, fine: Outline, seen: [Point]) {
  require coarse.summarizes(seen), fine.summarizes(seen)
  require has_ways_of(fine.directions.list, coarse.directions.list)
  claim covers(corners_at(fine.inner()), corners_at(coarse.inner()))
  claim covers(coarse.outer(), fine.outer())

  lines_are_kept(coarse, fine, seen)
  prove coarse.summarizes(coarse.farthest)
  more_points_cover(fine.inner(), coarse.inner())
  prove every vertex in fine.outer() { is_enclosed(vertex, coarse.outer()) }
}

// In a direction that they share, two summaries of one stream keep the same point.
pub proof fn lines_are_kept(coarse: Outline, fine: Outline, seen: [Point]) {
  require coarse.summarizes(seen), fine.summarizes(seen)
  require has_ways_of(fine.directions.list, coarse.directions.list)
  claim every i, kept in coarse.farthest {
    any k, same in fine.farthest {
      same == kept and fine.directions.list[k] == coarse.directions.list[i]
    }
  } by {
    if fine.directions.list.find(coarse.directions.list[i]) is some(at) {
      only_one_is_farthest(kept, fine.farthest[at], coarse.directions.list[i])
    }
  }

  same_ways_are_members(fine.directions.list, coarse.directions.list)
}
