// Why the distance to a line can't overflow.
part of plane

// The line runs along (a, b), and the point is at (x, y) from its start.
proof fn within_range(a: Int, b: Int, x: Int, y: Int) {
  require x.abs() <= 2_000_000, y.abs() <= 2_000_000
  claim 0 <= (a * y - b * x) * (a * y - b * x) <= (a * a + b * b) * 8_000_000_000_000

  prove x * x <= 4_000_000_000_000 and y * y <= 4_000_000_000_000

  // This is Pythagoras: the distances across the line and along it make up the whole distance.
  prove (a * y - b * x) * (a * y - b * x) + (a * x + b * y) * (a * x + b * y)
    == (a * a + b * b) * (x * x + y * y)

  square_is_positive(a * x + b * y)
}

proof fn square_is_positive(n: Int) { claim n * n >= 0 }
