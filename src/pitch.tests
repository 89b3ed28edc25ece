expect parse("A4") == 440 and parse("C6") == lowest and parse("C8") == highest
expect parse("F#7") == 2960 and parse("Gb7") == 2960 and parse("Cb7") == parse("B6")
expect parse("2500") == 2500

test "what isn't a pitch" {
  expect parse(each("", "0", "-5", "H7", "c7", " 7", "C", "C#", "C77", "99999999999999999999"))
    is none
}

expect height_of(lowest) == 0 and height_of(2093) == 170 and height_of(highest) == 255

test "every pitch in range is within 11 cents of its height's" {
  for pitch in lowest..=highest {
    height = height_of(pitch) else panic("it's in range")
    played = F64(hertz_times_length) / F64(full_length - Int(height))
    expect (1200.0 * (played / F64(pitch)).log2()).abs() < 11.0
  }
}
