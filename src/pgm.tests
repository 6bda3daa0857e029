test "a text file's comments and line ends are skipped" {
  read = decode("P2 # a ramp\r\n3 2\n900\n0 1 2 # north\n300 400 900\n")
  expect read.extent == Extent { columns: 3, rows: 2 }
  expect read.row(1) == [300, 400, 900]
  expect read.at(2, 0) == 2
}

test "binary samples may look like blanks or comments" {
  expect decode("P5 3 1 255\n\n# ").samples == [10, 35, 32]
  expect decode("P5 1 1 65535\n #").samples == [0x2023]
}

test "both forms read back what was written" (first: u16, others: List<u16>) {
  samples = [first] + others
  var text = "P2 1 {samples.size} 65535", binary = concat(["P5 1 {samples.size} 65535\n"])
  for sample in samples {
    text.add("\n{sample}")
    binary.put_be16(sample)
  }

  expect decode(text).samples == samples
  expect decode(binary).samples == samples
}

test "a damaged file is refused with its reason" {
  expect decode(each("", "P", "P6 1 1 255 abc")) fails :not_pgm
  expect decode(each("P2", "P2 0 1 9 ", "P2 1 -1 9 0", "P2 99999999999999999999 1")) fails :bad_size
  expect decode(each("P2 1 1 0 0", "P2 1 1 65536 0")) fails :bad_maximum
  expect decode("P5 1 1 255ab") fails :no_blank
  expect decode(each("P2 1 1 9 10", "P2 2 1 9 1.5", "P2 1 1 9 -1", "P5 1 1 9 a")) fails :bad_sample
  expect decode(
    each("P2 2 1 9 1    ", "P5 1 1 256 a", "P5 4294967296 4294967296 9 a")
  ) fails :too_short
  expect decode(each("P2 1 1 9 1 2", "P5 1 1 255 ab")) fails :too_long
}

test "a stray byte at the end of any field is blamed on that field" (stray: u8, is_binary: Bool) {
  if stray is 9..=13 | ' ' | '#' { return }

  var fields: List<(Text, Text)> = [
    (if is_binary { "P5" } else { "P2" }, "a blank or a comment must follow P2 or P5"),
    ("2", Error.bad_size.message),
    ("1", Error.bad_size.message),
    ("99", "a blank must follow the maximum value"),
  ]
  if not is_binary {
    for sample in ["7", "8"] { fields.push((sample, Error.bad_sample.message)) }
  }

  (gap, tail) = (each(" ", "\r\n", "# note\n"), each("", "5"))
  ending = if is_binary { " \u{7}\u{8}" } else { each("", "\n") }
  expect decode(fields.map(field => field.0).join(gap) + ending).samples == [7, 8]

  // A digit just makes a number longer.
  for i, (_, reason) in fields[..if stray.is_digit() { 1 } else { fields.size }] {
    var parts = fields.map(field => copy field.0.bytes)
    parts[i].extend(concat([[stray], tail]))
    file = concat([parts.join(gap), ending])
    expect decode(file) fails Error(e) and e.message == reason
    if is_binary {
      expect layout(file, file.size) fails Error(e) and e.message == reason
    }
  }
}

test "a file that can be read in place has the samples that decode gives" (
  maximum: u16,
  body: List<u8>,
  columns: u8,
) {
  count = body.size / if maximum > 255 { 2 } else { 1 }
  file = concat(["P5 {count + columns % 2} # one row\n1 {maximum}\n", body])
  decoded: Grid? = decode(file) catch _ { none }
  header = layout(file, file.size) catch reason {
    expect decode(file) fails Error(same) and same == reason
    return
  }

  found = header else panic("it's a binary file, with its whole header")

  var samples = List.filled(found.extent.columns, u16(0))
  found.unpack(file[found.start..], edit samples)
  found.check(file[found.start..]) catch _ {
    expect decoded is none
    return
  }

  expect decoded == Grid { extent: found.extent, samples }
}

test "a header that's cut short isn't taken for a whole one" {
  file = "P5 2 1 255\nab"
  expect layout(file.bytes[..each(0..=10)], each(10..=15)) is none
  expect layout(file.bytes[..11], 13)?.start == 11
}

test "a header that's cut short isn't taken for a damaged one" {
  file = "P5 # two cells\n02 01 0255\nab"
  expect layout(file.bytes[..each(0..file.size - 2)], file.size) is none
  expect layout(file, file.size)?.start == file.size - 2
}
