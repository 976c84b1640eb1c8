test "every line on a ring has the area that the ring is marked with" {
  area = each(65, 100, 600)
  for spot in ring(area) {
    (left, right) = (spot.x / 37.5, 16.0 - spot.y / 37.5)
    total = months.sum(month => {
      miss = F64(month.y) / 10.0 - (left + (right - left) * (F64(month.x) / 10.0 - 2.0) / 16.0)
      miss * miss
    })

    expect (total - F64(area)).abs() < 0.000001
  }
}
