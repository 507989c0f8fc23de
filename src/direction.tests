import unicode

test "the marks are exactly the characters that Unicode says control direction" {
  ranges = unicode.property_ranges("Bidi_Control") else panic("Unicode has this property")
  for code in 0..=0x10ffff {
    c = Char.of(u32(code)) else continue
    expect has_mark("एक{c}x") == ranges.chunks(2).any(range => range[0] <= code <= range[1])
  }
}
