fn words_in(text: Str) -> List<Text> { split(text).map(line => line.words.join(" ")) }

test "spaces, comments and blank lines may surround the end" {
  ending = each("end", "end\n", "end\r\n", "\t end  # of revision 4\n\n# checked\n ", "end#")
  expect words_in("aircraft X\n{ending}") == ["aircraft X"]
}

test "only a line with just that word is the end" {
  ending = each("", "en", "End", "ends", "end 1", "# end", "check end")
  expect split("aircraft X\n{ending}") fails Mistake { message: cut_short, .. }
}

test "end may be a name" {
  expect words_in("aircraft end\ncheck end\nend") == ["aircraft end", "check end"]
}

test "any other line after the end is refused, with its number" {
  rest = each("load 1 at 1", "load 1 at 1\ncheck e\nend", "end")
  expect split("aircraft X\nend\n\n# Late cargo\n{rest}") fails Mistake {
    line: 5,
    message: "only comments may follow `end`",
  }
}

test "a comment after the end can't hide a line either" {
  expect split("aircraft X\nend\n# Late cargo\rload 1 at 1") fails Mistake { line: 3, .. }
}
