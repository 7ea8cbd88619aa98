import ./grid { PageSize }

test "dragging a square onto its mirror makes that fold" (
  size: PageSize,
  from: Square,
  crease: Crease,
) {
  to = crease.mirror(from, size) else return
  if not from.fits(size) { return }
  expect crease_for(from, F64(to.column) + 0.5, F64(to.row) + 0.5, size) == crease
}

test "a slip, or a drag that ends off the paper, is no fold" {
  from = Square { column: 1, row: 1 }
  expect crease_for(from, 2.1, 1.5, 6) is none
  expect crease_for(from, 2.3, 1.5, 6) == Crease { direction: :vertical, line: 2 }
  expect crease_for(from, 6.7, 1.5, 6) is none
  expect crease_for(Square { column: 5, row: 0 }, 6.5, 0.5, 6) is none
}
