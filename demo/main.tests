import system { FakeLog, FakeStdout }

test "the oven's layout is recovered, and only its two faults are reported" {
  var stdout = FakeStdout.new()
  code = with Console = edit stdout, Log = FakeLog.new() { main() }
  expect code == 0
  expect stdout.out.utf8_lossy() == """
    bits         width  order  kind
    0-7          8      -      constant 0xa5
    8-15         8      -      counter, step 1
    24-31 16-19  12     big    measured, unsigned
    20-23        4      -      constant 0x0
    32-39        8      -      measured, signed
    40           1      -      flag
    41           1      -      flag
    42-46        5      -      constant 0x0
    47           1      -      flag
    48-55        8      -      noise
    bit 47 inverts bit 40
    frame 4021 breaks: bits 8-15 step by 1
    frame 4050 breaks: bit 47 inverts bit 40

    """
}
