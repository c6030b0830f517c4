// Why the exact search misses no setup that ties.
part of exact

spec fn pivot_at(point: Point) -> Pivot { Pivot { files: 1, bytes: point.bytes, ms: point.ms } }

// Whether the file is on the line that has this header and goes through `pivot`.
spec fn is_on_line(point: Point, pivot: Point, header: Int) -> Bool {
  lines.ends_on_time(point, pivot_at(pivot), header, 0)
}

spec fn count_through(points: [Point], pivot: Point, header: Int) -> Int {
  lines.count_on_time(points, pivot_at(pivot), header, 0)
}

spec fn is_true_family(family: Family, points: [Point], headers: Range) -> Bool {
  family.tally.fitted > 0
    and headers.low <= family.tally.headers.low
    and family.tally.headers.high <= headers.high
    and lines.is_true_tally(family.tally, points, pivot_at(family.point), 0)
}

spec fn is_in_a_family(found: [Family], rate: Int, header: Int) -> Bool {
  any family in found {
    family.tally.headers.has(header) and explains(family.point, rate, header)
  }
}

// What's known once the lines through the `tried` kinds have been counted.
spec fn is_search_of(
  found: [Family],
  most: Int,
  tried: [lines.Kind],
  points: [Point],
  headers: Range,
) -> Bool {
  (every family in found { is_true_family(family, points, headers) })
    and (most == 0 or any family in found {
      family.tally.fitted == most and any kind in tried { kind.point == family.point }
    })
    and every kind in tried {
      every rate: Int {
        every header: Int {
          files = count_explained(points, rate, header)
          if rate > 0
              and headers.has(header)
              and explains(kind.point, rate, header)
              and files >= max(most - 1, 1) {
            any family in found {
              family.point == kind.point
                and family.tally.headers.has(header)
                and family.tally.fitted == files
            }
          }
        }
      }
    }
}

proof fn line_counts_as_setup(points: [Point], pivot: Point, rate: Int, header: Int) {
  require rate > 0, explains(pivot, rate, header)
  claim count_through(points, pivot, header) == count_explained(points, rate, header)

  prove every point in points {
    is_on_line(point, pivot, header) == explains(point, rate, header)
  }
}

proof fn family_counts_as_setup(
  family: Family,
  points: [Point],
  headers: Range,
  rate: Int,
  header: Int,
) {
  require is_true_family(family, points, headers), family.tally.headers.has(header)
  require explains(family.point, rate, header)
  claim rate > 0 and family.tally.fitted == count_explained(points, rate, header)
  claim family.tally.fitted == count_through(points, family.point, header)

  prove count_through(points, family.point, header) > 0

  line_counts_as_setup(points, family.point, rate, header)
}

// Two lines that share two kinds of file are the same line.
proof fn lines_cross_once(
  one: Point,
  other: Point,
  pivot: Point,
  line_header: Int,
  rate: Int,
  header: Int,
) {
  require is_on_line(one, pivot, line_header), is_on_line(other, pivot, line_header)
  require explains(one, rate, header), explains(other, rate, header)
  claim lines.are_alike(one, other) or explains(pivot, rate, header)

  spec tilt = (pivot.bytes - line_header) * rate_scale - rate * pivot.ms
  prove one.ms * tilt == (header - line_header) * rate_scale * pivot.ms
  prove other.ms * tilt == (header - line_header) * rate_scale * pivot.ms
  prove one.ms == other.ms or tilt == 0
}

// The files that are on both of two lines.
proof fn shared_files(
  points: [Point],
  pivot: Point,
  line_header: Int,
  rate: Int,
  header: Int,
  model: Point,
) {
  require every point in points {
    if is_on_line(point, pivot, line_header) and explains(point, rate, header) {
      lines.are_alike(point, model)
    }
  }

  claim lines.count_alike(points, model) + points.size
    >= count_through(points, pivot, line_header) + count_explained(points, rate, header)
}

// A setup that ties with the best line shares files with it. Either it's that line, or the shared
// files are all of one kind, which is then too common to have been left untried.
proof fn tie_has_a_tried_kind(
  found: [Family],
  most: Int,
  kinds: [lines.Kind],
  tried: Int,
  points: [Point],
  headers: Range,
  rate: Int,
  header: Int,
) {
  require 0 <= tried <= kinds.size, most * 2 > points.size
  require every family in found { is_true_family(family, points, headers) }
  require any family in found {
    family.tally.fitted == most and any kind in kinds[..tried] { kind.point == family.point }
  }

  require every kind in kinds { kind.files == lines.count_alike(points, kind.point) }
  require every point in points {
    any kind in kinds { lines.are_alike(kind.point, point) }
  }

  require every kind in kinds[tried..] { kind.files < 2 * most - 1 - points.size }
  claim if count_explained(points, rate, header) * 2 > points.size
      and count_explained(points, rate, header) >= most - 1 {
    any kind in kinds[..tried] { explains(kind.point, rate, header) }
  }

  if count_explained(points, rate, header) * 2 <= points.size { return }
  best = found.first_where(
    family => family.tally.fitted == most
      and any kind in kinds[..tried] { kind.point == family.point }
  ) else return
  (pivot, line_header) = (best.point, best.tally.headers.low)
  if explains(pivot, rate, header) { return }
  prove count_through(points, pivot, line_header) == most

  // Both fit over half of the files, so some file is on both.
  counts_overlap(
    points,
    point => is_on_line(point, pivot, line_header),
    point => explains(point, rate, header),
  )

  shared = points.first_where(
    point => is_on_line(point, pivot, line_header) and explains(point, rate, header)
  ) else return
  kind = kinds.first_where(each => lines.are_alike(each.point, shared)) else return
  prove every point in points {
    if is_on_line(point, pivot, line_header) and explains(point, rate, header) {
      lines.are_alike(point, kind.point)
    }
  } by {
    lines_cross_once(point, shared, pivot, line_header, rate, header)
  }

  shared_files(points, pivot, line_header, rate, header, kind.point)
}
