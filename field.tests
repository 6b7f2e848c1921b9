test "a field is read in its own byte order" {
  frame: [u8] = [0x12, 0x34, 0x56]
  little = Field { low_bit: 4, width: 12, byte_order: :little_endian, kind: :flag }
  big = Field { low_bit: 20, width: 14, byte_order: :big_endian, kind: :flag }
  expect little.read(frame) == 0x341
  expect big.read(frame) == 0x2345
  expect big.read(frame[..2]) is none
  expect big.bits() == [20, 21, 22, 23, 8, 9, 10, 11, 12, 13, 14, 15, 0, 1]
}

test "a signed field is read as two's complement, up to the widest" {
  field = Field { low_bit: 0, width: 64, byte_order: :little_endian, kind: :measured(:signed) }
  expect field.read(List.filled(8, u8(0xff))) == -1
  expect field.read([0, 0, 0, 0, 0, 0, 0, 0x80]) == Int.min_value()
  expect Field { ..field, kind: :measured(:unsigned) }.read(List.filled(8, u8(0xff)))
    == u64.max_value()
}
