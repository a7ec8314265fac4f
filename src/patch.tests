import ./samples { Change, field_after, field_of }

test "a patch turns any field into any other, and its reverse turns it back" (
  first: List<Change>,
  second: List<Change>,
) {
  (from, to) = (field_after(first), field_after(second))
  expect Patch.between(from, to).applied_to(from) == to
  expect Patch.between(from, to).reversed().applied_to(to) == from
}

test "two squares come back together with the wall between them" {
  pair = field_of("#|#")
  expect Patch.between(Field.new(), pair).applied_to(Field.new()) == pair
}
