// Why the sweep only cuts stretches into parts, and loses none.
part of layout

spec fn Sweep.open_stretches(self) -> [Stretch] { @open.map(open => open.stretch) }
spec fn Sweep.closed_stretches(self) -> [Stretch] { @closed.map(closed => closed.stretch) }

spec fn Sweep.is_real(self, map: Outlines) -> Bool {
  (every stretch in @open_stretches() { is_real(stretch, map) })
    and every stretch in @closed_stretches() { is_real(stretch, map) }
}

spec fn Sweep.covers(self, line: Line, place: Int, map: Outlines) -> Bool {
  covers(@open_stretches(), line, place, map) or covers(@closed_stretches(), line, place, map)
}

spec fn before(stretch: Stretch, corner: Corner) -> Stretch { Stretch { ..stretch, to: corner } }
spec fn after(stretch: Stretch, corner: Corner) -> Stretch { Stretch { ..stretch, from: corner } }

spec fn is_in_line(stretch: Stretch, corner: Corner, points: [Point]) -> Bool {
  corner == stretch.to
    or (max(max(stretch.from, stretch.to), corner) < points.size
      and geometry.shoelace(points[stretch.from], points[stretch.to], points[corner]) == 0)
}

proof fn nothing_is_lost(
  was: Sweep,
  now: Sweep,
  low: Size,
  high: Size,
  corner: Corner,
  starting: [Stretch],
  leaving: [Stretch],
  map: Outlines,
) {
  require low <= high <= was.open.size
  require was.is_real(map) and every stretch in starting { is_real(stretch, map) }
  require every i in low..high {
    stretch = was.open[i].stretch
    stretch.from < corner <= stretch.to and is_in_line(stretch, corner, map.points)
  }

  require every stretch: Stretch {
    leaving.has(stretch)
      == (starting.has(stretch) or any open in was.open[low..high] {
        open.stretch.to != corner and stretch == after(open.stretch, corner)
      })
  }

  require now.closed_stretches()
    == was.closed_stretches() + was.open[low..high].map(open => before(open.stretch, corner))
  require now.open_stretches()
    == was.open_stretches()[..low] + leaving + was.open_stretches()[high..]
  claim now.is_real(map)
  claim every line: Line, place: Corner {
    if was.covers(line, place, map) or covers(starting, line, place, map) {
      now.covers(line, place, map)
    }
  }

  prove every i in low..high, line: Line {
    stretch = was.open[i].stretch
    if runs_along(stretch, line, map) {
      runs_along(before(stretch, corner), line, map)
        and (corner == stretch.to or runs_along(after(stretch, corner), line, map))
    }
  } by {
    if runs_along(was.open[i].stretch, line, map) {
      both_parts_run_along(was.open[i].stretch, corner, line, map)
    }
  }

  prove every i in low..high {
    corner == was.open[i].stretch.to or leaving.has(after(was.open[i].stretch, corner))
  }

  prove every stretch in leaving { is_real(stretch, map) }
  prove every i in 0..was.open.size, line: Line, place: Corner {
    if lies_over(was.open[i].stretch, line, place, map) { now.covers(line, place, map) }
  }
}

proof fn both_parts_run_along(stretch: Stretch, corner: Corner, line: Line, map: Outlines) {
  require runs_along(stretch, line, map)
  require stretch.from < corner <= stretch.to and is_in_line(stretch, corner, map.points)
  claim runs_along(before(stretch, corner), line, map)
  claim corner == stretch.to or runs_along(after(stretch, corner), line, map)

  (from, to) = (map.points[stretch.from], map.points[stretch.to])
  lines.has_what_is_in_line(line, from, to, map.points[corner])
}
