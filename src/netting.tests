import ./files { small_file }
import ./image

fn in_table(weight: Int, table: Str, name: Str) -> Item {
  Item { weight, place: :position(table, name) }
}

test "a position's weight adds up over its items, and no other position's does" {
  expect running_weights([
    in_table(0, "t", "a"),
    in_table(70, "t", "b"),
    in_table(15, "t", "a"),
    in_table(-15, "u", "a"),
    in_table(-70, "t", "b"),
    in_table(-20, "t", "a"),
  ]) == [0, 70, 15, -15, 0, -5]
}

// The positions' arms are 4 and 8, and the tolerance is 1.
test "the tolerance counts on what's at a position, and the totals stop at an unknown one" {
  bytes = small_file()
  items = [
    in_table(10, "t", "1"),
    in_table(-4, "t", "aft"),
    in_table(-12, "t", "1"),
    in_table(0, "t", "roof"),
    in_table(5, "t", "1"),
  ]
  expect running_totals(image.open(bytes), items).map(totals => {
    (Int(totals.count), Int(totals.weight), Int(totals.low), Int(totals.high))
  }) == [(0, 0, 0, 0), (1, 10, 30, 50), (2, 6, -6, 22)] + List.filled(3, (3, -6, -46, -34))
}

test "a total that's too large for an item is refused" {
  bytes = small_file()
  (file, items) = (image.open(bytes), [in_table(Int.max_value(), "t", "1"), in_table(1, "t", "1")])
  expect onboard.check(file, "e", items, [], running_totals(file, items)[2]) fails :too_heavy
}
