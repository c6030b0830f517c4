// Shows that all stations at once have no larger share than any one.
part of summary

proof fn shares_keep_order(less: Share, all: Outages, more: Share, own: Outages, window: Window) {
  require all.include(own), less.is_left_by(all, window), more.is_left_by(own, window)
  claim less.is_at_most(more)

  // The times are in order, and so their shares are.
  outages.more_outages_leave_less(all, own, window)
  rounding_keeps_order(all.low_ms(window), own.low_ms(window), window.ms())
  rounding_keeps_order(all.likeliest_ms(window), own.likeliest_ms(window), window.ms())
  rounding_keeps_order(all.high_ms(window), own.high_ms(window), window.ms())
}

proof fn rounding_keeps_order(less: Int, more: Int, whole: Int) {
  require less <= more, whole > 0
  claim less * 10_000 / whole <= more * 10_000 / whole
}
