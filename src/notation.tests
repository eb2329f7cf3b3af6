import ./refusal { Refusal }

fn painted(text: Str) -> List<Text> {
  picture = parse_skin(text).picture()
  picture.chunks(skin.width).map(row => row.map(color => color.name.first_bytes(2)).join(" "))
}

test "higher slots cover lower ones, and stripes start at their own patch's corner" {
  expect painted("3 d3 chalk, 1 a1:g6 sand, 2 b2:e4 moss-plum, 5 h6:f5 coral|slate") == [
    "sa sa sa sa sa sa sa pi",
    "sa mo mo mo mo sa sa pi",
    "sa pl pl ch pl sa sa pi",
    "sa mo mo mo mo sa sa pi",
    "sa sa sa sa sa co sl co",
    "sa sa sa sa sa co sl co",
  ]
}

test "a printed disguise reads back the same, over any other" (disguise: Skin, other: Skin) {
  expect parse_skin(skin_text(disguise), other) == disguise
}

test "there is no sixth slot" {
  expect parse_skin("{each("0", "6", "-1", "99999999999999999999")} all moss") fails Refusal {
    reason: "A skin has only slots 1 to 5.",
    preface: "",
  }
}

test "a patch has to be on the skin, and of a known color" {
  patch = each("i1 moss", "a7 moss", "a0 moss", "a1: moss", "é moss", "all red", "all moss-", "all")
  expect parse_skin("1 {patch}") fails Refusal { .. }
}
