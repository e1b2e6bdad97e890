// The plain version of ../marks, which builds whole tables and judges every pixel.
import ../drawings { bitmap_where }
import ../marks { Marks }
import ../sauvola { Thresholds }
import ../scan { Scan }

fn table_of(scan: Scan, power: Int) -> List<List<Int>> {
  var table: List<List<Int>> = [List.filled(scan.width + 1, 0)]
  for y in 0..scan.height {
    var entries: List<Int> = [0], running = 0
    for x, gray in scan.row(y) {
      running += Int(gray).pow(power)
      entries.push(table[y][x + 1] + running)
    }

    table.push(entries)
  }

  table
}

pub fn mark(scan: Scan, thresholds: Thresholds) -> Marks {
  (sums, squares, radius) = (table_of(scan, 1), table_of(scan, 2), thresholds.window / 2)
  found = [thresholds.faint, thresholds.strong].map(percent => {
    bitmap_where(scan.width, scan.height, (x, y) => {
      (left, right) = (max(x - radius, 0), min(x + radius + 1, scan.width))
      (top, bottom) = (max(y - radius, 0), min(y + radius + 1, scan.height))
      area = F64((right - left) * (bottom - top))
      sum = total_in(sums, left, top, right, bottom)
      spread = (area * total_in(squares, left, top, right, bottom) - sum * sum).sqrt()
      darkness = (sum - F64(scan.row(y)[x]) * area) * (12_800.0 * area)
      darkness > F64(percent) * (sum * (128.0 * area - spread))
    })
  })

  Marks { ink: found[0], strong: found[1] }
}

fn total_in(table: [List<Int>], left: Int, top: Int, right: Int, bottom: Int) -> F64 {
  F64(table[bottom][right] - table[bottom][left] - table[top][right] + table[top][left])
}
