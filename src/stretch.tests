import ./repeats { Repeat }
import ./samples { Change, field_after, field_of, rows_of }
import ./twins { SampleSymmetry, plain_odd_sets, sheet_of }

// In a sample field, or just outside it.
type Nearby = i32 where -3 <= it <= 6

fn rows_after(rows: Str, stretch: Stretch) -> Text { rows_of(stretch.applied_to(field_of(rows))) }

test "a line's own walls are copied, and those on its far side move over" {
  (rows, square) = ("#|#|#\n  - |\n. #-#", Square { column: 1, row: 0 })
  expect rows_after(rows, Stretch(:wider, square, :off)) == "#|# #|#\n  - - |\n. # #-#"
  expect rows_after(rows, Stretch(:deeper, square, :off)) == "#|#|#\n\n#|#|#\n  - |\n. #-#"
}

test "a twin's line is repeated though it has no paint" {
  stretch = Stretch(:wider, Square { column: 0, row: 0 }, :mirror(Point { x: 2, y: 1 }))
  expect rows_after("# . #", stretch) == "# # . . #"
}

test "a stretch agrees with a plain model, and its reverse takes it back" (
  changes: List<Change>,
  sample: SampleSymmetry,
  axis: Axis,
  column: Nearby,
  row: Nearby,
) {
  (field, symmetry, square) = (field_after(changes), sample.symmetry(), Square { column, row })
  stretch = Stretch(axis, square, symmetry)
  model = Repeat(axis is :wider, square.center(), symmetry)
  expect sheet_of(stretch.applied_to(field)) == model.sheet_after(sheet_of(field))
  expect stretch.symmetry_after(symmetry) == model.symmetry_after(symmetry, 1)
  for offset in -12..=24 {
    at = Point { x: offset, y: offset }
    expect stretch.carried(at) == model.cursor_after(at, 1)
    expect stretch.reversed().carried(at) == model.cursor_after(at, -1)
  }

  expect stretch.reversed().applied_to(stretch.applied_to(field)) == field
  expect stretch.reversed().symmetry_after(stretch.symmetry_after(symmetry)) == symmetry
}

test "a stretch makes no set odd" (
  changes: List<Change>,
  sample: SampleSymmetry,
  axis: Axis,
  column: Nearby,
  row: Nearby,
) {
  symmetry = sample.symmetry()
  stretch = Stretch(axis, Square { column, row }, symmetry)
  stretched = stretch.applied_to(symmetry.copied(field_after(changes)))
  expect plain_odd_sets(stretch.symmetry_after(symmetry), sheet_of(stretched)).is_empty()
}
