expect parse("A4") == 440 and parse("C6") == lowest and parse("C8") == highest
expect parse("F#7") == 2960 and parse("Gb7") == 2960 and parse("Cb7") == parse("B6")
expect parse("2500") == 2500

test "each note in the whistle's range has a piano's pitch" {
  expect "C7 C#7 D7 Eb7 E7 F7 F#7 G7 Ab7 A7 Bb7 B7".words().filter_map(word => parse(word))
    == [2093, 2217, 2349, 2489, 2637, 2794, 2960, 3136, 3322, 3520, 3729, 3951]
  expect "C6 C#6 D6 Eb6 E6 F6 F#6 G6 Ab6 A6 Bb6 B6".words().filter_map(word => parse(word))
    == [1047, 1109, 1175, 1245, 1319, 1397, 1480, 1568, 1661, 1760, 1865, 1976]
}

test "a word that's neither a note nor a number of hertz isn't a pitch" {
  expect parse(each("", "0", "-5", "H7", "c7", " 7", "C", "C#", "C77", "99999999999999999999"))
    is none
}

expect height_of(lowest) == 0 and height_of(2093) == 170 and height_of(highest) == 255

test "every pitch in range is within 11 cents of its height's" {
  for pitch in lowest..=highest {
    height = height_of(pitch) else panic("it's in range")
    played = F64(hertz_times_length) / F64(full_length - Int(height))
    expect (1200.0 * (played / F64(pitch)).log2()).abs() < 11.0
  }
}
