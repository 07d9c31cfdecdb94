test "names look the same if they differ in invisible characters, spacing or how accents are typed" {
  name = each(
    "Ynys Môn",
    "Ynys  Môn",
    " Ynys Môn",
    "Ynys Môn\u{3000}",
    "Ynys\u{a0}\t\u{2028}Môn",
    "Ynys Mo\u{302}n",
    "Yn\u{ad}ys Môn\u{1f}",
    // What's invisible goes first, so it can't break up a run, shield an end or hold off an accent.
    "Ynys \u{200b} Môn",
    "\u{feff} Ynys Môn \u{200e}",
    "Ynys Mo\u{34f}\u{302}n",
  )

  expect appearance(name) == "Ynys Môn"
}

test "capitals, accents, a missing space and letters that only resemble others make another name" {
  name =
    each("ynys Môn", "Ynys Mon", "YnysMôn", "Ynys\u{200b}Môn", "Ynys \u{41c}ôn", "Ynys \u{ff2d}ôn")
  expect appearance(name) != "Ynys Môn"
}

test "every character is a space, is dropped or is kept" {
  set_time_limit(120s)
  plane = each(0..=16)
  for code in (plane << 16)..((plane + 1) << 16) {
    char = Char.of(u32(code)) else continue
    expect appearance("{char}a{char}{char}b{char}")
      == if char.is_space() {
        "a b"
      } else if looks_blank("{char}") {
        "ab"
      } else {
        unicode.nfc("{char}a{char}{char}b{char}")
      }
  }
}
