// Why the rates that are tried include every one that fits.
part of approximate

proof fn multiple_is_between(rate: Int, step: Int, low: Int, high: Int) {
  require step > 0, rate % step == 0, low <= rate <= high
  claim rate / step * step == rate
  claim low.ceil_div(step) <= rate / step <= high.floor_div(step)
  claim low.ceil_div(step) * step <= rate <= high.floor_div(step) * step
}

proof fn rate_is_between(
  pivot: Pivot,
  rate: Int,
  header: Int,
  headers: Range,
  wanted: Int,
  leeway: Int,
) {
  require has_rate(pivot, rate, header, wanted),
    headers.has(header),
    0 <= wanted < leeway < pivot.ms
  claim (pivot.bytes - headers.high * pivot.files) * rate_scale / (pivot.ms + leeway) < rate
  claim rate <= (pivot.bytes - headers.low * pivot.files) * rate_scale / (pivot.ms - leeway)
  claim has_rate(pivot, rate, header, leeway)
}
