test "only zeros are left out of a file" {
  var bytes = List.filled(4 * least_gap + 5, u8(0)), saved = copy bytes, written = 0
  bytes[each(0, least_gap - 1, least_gap, 2 * least_gap + 2049)] = 1
  bytes[each(least_gap, 3 * least_gap - 1, 4 * least_gap + 4)] = 2
  each_used_part(bytes, (at, part) => {
    saved[at..at + part.size].copy_from(part)
    written += part.size
  })

  expect saved == bytes and written <= 2 * least_gap
}
