// Why walking the sections adds up to the cost of every millimeter.

part of ground

// The first `count` sections all end by this position.
spec fn Ground.has_passed(self, count: Int, position: Int) -> Bool {
  count <= @sections.size and every earlier in 0..count { @sections[earlier].to <= position }
}

// Going `more` further within one section adds that section's cost for each millimeter.
proof fn even_going(
  ground: Ground,
  at: Int,
  from: Int,
  position: Int,
  more: Int,
  is_sheltered: Bool,
) {
  require 0 <= at < ground.sections.size, ground.has_passed(at, position)
  require from <= position, more >= 0
  require at == ground.sections.size - 1 or position + more <= ground.sections[at].to
  decreases more
  claim ground.work(from, position + more, is_sheltered)
    == ground.work(from, position, is_sheltered) + more * ground.sections[at].cost_in(is_sheltered)

  if more > 0 {
    even_going(ground, at, from, position, more - 1, is_sheltered)
  }
}
