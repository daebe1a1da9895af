import ../picture { Mark, Point, polygon, wave }

// Water up to `level`, whose waves roll one wavelength to the left in each loop.
pub fn sea(phase: F64, level: F64) -> Mark {
  surface = List.filled_by(57, i => (F64(i) * 5, level + 6 * wave(F64(i) / 14 + phase)))
  bed: List<Point> = [(280, 200), (0, 200)]
  polygon(:blue, surface + bed)
}
