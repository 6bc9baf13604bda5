import ./files { section_in, small_file }
import ./image
import ./onboard

fn in_table(weight: Int, table: Str, name: Str) -> Item {
  Item { weight, place: :position(table, name) }
}

test "a position's weight adds up over its items, and no other position's does" {
  expect running_weights([
    in_table(0, "t", "a"),
    in_table(70, "t", "b"),
    in_table(15, "t", "a"),
    in_table(-15, "u", "a"),
    in_table(-70, "t", "b"),
    in_table(-20, "t", "a"),
  ]) == [0, 70, 15, -15, 0, -5]
}

// The positions' arms are 4 and 8, and the tolerance is 1.
test "the tolerance counts on what's at a position, and the totals stop at an unknown one" {
  bytes = small_file()
  items = [
    in_table(10, "t", "1"),
    in_table(-4, "t", "aft"),
    in_table(-12, "t", "1"),
    in_table(0, "t", "roof"),
    in_table(5, "t", "1"),
  ]
  ledger = Ledger(image.open(bytes), items)
  expect ledger.totals(0) == nothing
  expect ledger.totals(1) == Totals { weight: 10, low: 30, high: 50 }
  expect ledger.totals(2) == Totals { weight: 6, low: -6, high: 22 }
  expect ledger.totals(3) == Totals { weight: -6, low: -46, high: -34 }
  expect ledger.totals(each(4, 5)) fails :unknown_position(3)
}

test "a total that's too large for an item is refused" {
  bytes = small_file()
  (file, items) = (image.open(bytes), [in_table(Int.max_value(), "t", "1"), in_table(1, "t", "1")])
  totals = Ledger(file, items).totals(2)
  expect onboard.judge(file, section_in(bytes, :envelope, "e"), totals, []) fails :too_heavy
}
