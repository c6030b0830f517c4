// Shows that a window's gaps and recorded time add up.
part of timeline

spec fn gap_ms_between(breaks: [Break], from: Int, to: Int) -> Int {
  breaks.sum(found => found.gap_ms_between(from, to))
}

spec fn Break.gap_ms_between(self, from: Int, to: Int) -> Int {
  if @kind() == :gap { max(min(@from + @length.ms, to) - max(@from, from), 0) } else { 0 }
}

proof fn adds_one_moment(breaks: [Break], from: Int, to: Int) {
  require from < to
  claim gap_ms_between(breaks, from, to)
    == gap_ms_between(breaks, from, to - 1) + gaps_at(breaks, to - 1)
  decreases breaks.size

  if breaks.size > 0 { adds_one_moment(breaks[..breaks.size - 1], from, to) }
}

// If each moment is either recorded or in one gap, the two kinds of time add up.
proof fn gaps_add_up(breaks: [Break], spans: [Span], from: Int, to: Int) {
  require from <= to
  require every moment in from..to {
    gaps_at(breaks, moment) == Int(not coverage.is_recorded(spans, moment))
  }

  claim gap_ms_between(breaks, from, to) + coverage.recorded_ms(spans, from, to) == to - from
  decreases to - from

  if from < to {
    gaps_add_up(breaks, spans, from, to - 1)
    adds_one_moment(breaks, from, to)
  }
}
