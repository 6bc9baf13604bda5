fn in_table(weight: Int, table: Str, name: Str) -> Item {
  Item { weight, place: :position(table, name) }
}

test "a position's weight goes to its first item, and no other position's does" {
  expect netted([
    in_table(0, "t", "a"),
    in_table(70, "t", "b"),
    in_table(15, "t", "a"),
    in_table(-15, "u", "a"),
    in_table(-70, "t", "b"),
    in_table(-20, "t", "a"),
  ])
    == [
      in_table(-5, "t", "a"),
      in_table(0, "t", "b"),
      in_table(0, "t", "a"),
      in_table(-15, "u", "a"),
      in_table(0, "t", "b"),
      in_table(0, "t", "a"),
    ]
}

test "a total that's too large for an item is refused" {
  expect netted([in_table(Int.max_value(), "t", "a"), in_table(1, "t", "a")]) fails :too_heavy
}
