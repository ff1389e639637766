import crc

fn expect_plain_checksum(first: [u8], second: [u8]) {
  expect join(crc.crc32c(0, first), crc.crc32c(0, second), second.size)
    == crc.crc32c(0, concat([first, second]))
}

test "joined checksums are that of the whole" (first: List<u8>, second: List<u8>) {
  expect_plain_checksum(first, second)
}

test "checksums are joined rightly when the second piece is long" {
  expect_plain_checksum("spending", "x".repeat(each(1 << 20, (1 << 20) - 1)))
}
