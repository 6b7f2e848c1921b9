import system { FakeLog, FakeStdout }

test "with its counter and checksum stated, only the damaged frame is reported" {
  var stdout = FakeStdout.new()
  code = with Console = edit stdout, Log = FakeLog.new() { main() }
  expect code == 0
  expect stdout.out.utf8_lossy() == """
    bits   width  order   kind
    0-7    8      -       constant 0x7e
    8-19   12     little  counter, step 1
    20-23  4      -       constant 0x0
    24-31  8      -       measured, unsigned
    bit 28 inverts bit 12
    bit 29 inverts bit 13
    bit 30 inverts bit 14
    bit 31 copies bit 15

    bits   width  order   kind
    0-7    8      -       constant 0x7e
    8-23   16     little  stated counter, step 1 mod 65536
    24-31  8      -       stated xor of bytes 0-2
    bit 28 inverts bit 12
    bit 29 inverts bit 13
    bit 30 inverts bit 14
    bit 31 copies bit 15
    frame 9000 breaks: bits 24-31 are the xor of bytes 0-2

    """
}
