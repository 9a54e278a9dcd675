// Why rowing always brings her to her patient.
part of hygienist

// A full stroke loses at most one unit to rounding, and a shorter one ends within reach.
proof fn stroke_gains(across: Int, down: Int, distance: Int, stroke: Int) {
  require distance >= 100 and stroke == min(48, distance - 90)
  require distance * distance <= across * across + down * down < (distance + 1) * (distance + 1)

  spec x = across - across * stroke / distance
  spec y = down - down * stroke / distance
  claim if stroke == 48 { x.abs() + y.abs() <= across.abs() + down.abs() - 47 }
  claim if stroke < 48 { x * x + y * y <= 100 * 100 }

  prove across.abs() + down.abs() >= distance
  prove (x.abs() - 1) * distance < across.abs() * (distance - stroke)
  prove (y.abs() - 1) * distance < down.abs() * (distance - stroke)
  if stroke < 48 {
    spec u = max(x.abs() - 1, 0)
    spec v = max(y.abs() - 1, 0)
    squares_keep_order(u * distance, 90 * across.abs())
    squares_keep_order(v * distance, 90 * down.abs())
    prove u * u * distance * distance <= 8100 * across * across
    prove v * v * distance * distance <= 8100 * down * down
    prove u * u + v * v <= 8300
    prove u <= 91 and v <= 91
  }
}

proof fn squares_keep_order(low: Int, high: Int) {
  require 0 <= low <= high
  claim low * low <= high * high
}
