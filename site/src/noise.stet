// Smooth, repeatable noise, for the blemishes on the rind and the scatter of the scenery.
import ./vector { mix, ramp }

// A number from 0 to 1 that looks random, and is always the same for the same pair.
pub fn scatter(a: Int, b: Int) -> F64 {
  var bits = (u32.wrap(a) *% 374_761_393) +% (u32.wrap(b) *% 668_265_263)
  bits = (bits ^ (bits >> 13)) *% 1_274_126_177
  F64((bits ^ (bits >> 16)) & 0xffff) / 65535.0
}

// Wanders between 0 and 1, with hills that are about 1 apart.
pub fn noise(x: F64, y: F64) -> F64 {
  (column, row) = (x.floor().to_int_clamped(-9999, 9999), y.floor().to_int_clamped(-9999, 9999))
  (across, down) = (ramp(x - F64(column), 0.0, 1.0), ramp(y - F64(row), 0.0, 1.0))
  above = mix(scatter(column, row), scatter(column + 1, row), across)
  below = mix(scatter(column, row + 1), scatter(column + 1, row + 1), across)
  mix(above, below, down)
}
