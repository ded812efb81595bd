// What follows from fair rows: how large the places are, and how they lie. None of this runs.

part of shares

proof fn is_within_half_a_pixel(length: Int, part: Int, whole: Int) {
  require length >= 0 and part >= 0 and whole > 0
  claim 2 * (nearest(length, part, whole) * whole - length * part).abs() <= whole
}

// No place misleads. Its weight's share of the space that its row was cut from is more than it
// would be a pixel smaller each way, and less than it would be a pixel larger.
pub proof fn is_within_a_pixel_each_way(
  free: Free,
  edge: Edge,
  rect: Rect,
  before: Int,
  weight: Int,
  row_weight: Int,
) {
  require free.has_fair_place(edge, rect, before, weight, row_weight) and not rect.is_empty()
  require before >= 0 and weight > 0 and before + weight <= row_weight <= free.weight
  require free.width >= 0 and free.height >= 0

  spec share = weight * (free.width * free.height)
  claim (rect.width - 1) * (rect.height - 1) * free.weight <= share
  claim share <= (rect.width + 1) * (rect.height + 1) * free.weight

  (length, depth) = if edge is :top { (free.width, free.height) } else { (free.height, free.width) }
  (long, thick) = if edge is :top { (rect.width, rect.height) } else { (rect.height, rect.width) }
  is_within_half_a_pixel(length, before, row_weight)
  is_within_half_a_pixel(length, before + weight, row_weight)
  is_within_half_a_pixel(depth, row_weight, free.weight)
  prove (long - 1) * row_weight <= length * weight <= (long + 1) * row_weight
  prove (thick - 1) * free.weight <= depth * row_weight <= (thick + 1) * free.weight
  shares_multiply(long - 1, row_weight, length * weight, (thick - 1) * free.weight, depth)
  shares_multiply(depth, row_weight, (thick + 1) * free.weight, length * weight, long + 1)
}

proof fn shares_multiply(a: Int, factor: Int, b: Int, c: Int, d: Int) {
  require a >= 0 and d >= 0 and a * factor <= b and c <= d * factor
  claim a * c <= b * d

  prove a * c <= a * (d * factor)
  prove (a * factor) * d <= b * d
}
