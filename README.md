# bitprofile

A Stet package that works out what each bit does in a stream of fixed-size binary frames, such as
the status frames of an instrument whose manual is lost. It counts how often each bit is set, flips,
and flips along with its neighbors. From those tallies it proposes fields and their byte order, and
marks the bits that copy or invert one another. Then it can watch later frames, and report those
that break a pattern that had always held. Where you know better than it does, you can
[state fields](#stating-the-fields-that-you-know), including checksums.

Add it to your project with `stet add PATH_TO_THIS_FOLDER local/bitprofile`.

```stet
import local/bitprofile { Layout, Monitor, Profile }

// Your frames would come from a file or a serial port.
fn frame_at(n: Int) -> List<u8> {
  [0xa5, u8.wrap(n), if n % 50 < 20 { 0x01 } else { 0x80 }]
}

fn main() {
  var profile = Profile.new(3)
  for n in 0..1000 { profile.add(frame_at(n)) }

  layout = Layout.propose(profile)
  Console.print("{layout}")

  var monitor = Monitor.new(layout)
  for n in [1000, 1001, 1005] {
    for pattern in monitor.check(frame_at(n)) { Console.print("frame {n} breaks: {pattern}") }
  }
}
```
```text
bits   width  order  kind
0-7    8      -      constant 0xa5
8-15   8      -      counter, step 1
16     1      -      flag
17-22  6      -      constant 0x0
23     1      -      flag
bit 23 inverts bit 16
frame 1005 breaks: bits 8-15 step by 1
```

[demo/main.stet](demo/main.stet) is a longer example, with measured values and a break. Build it
with `stet build demo/main.stet -o tmp/demo`, and run `tmp/demo`.

## The calls

Bit 0 is the least significant bit of the first byte, and bit 8 is that of the second.

| Call | What it does |
|-|-|
| `Profile.new(size)` | Starts a profile for frames of `size` bytes. |
| `Profile.with_fields(size, stated)` | The same, with a list of stated fields. It fails with `BadField` if one is faulty. |
| `profile.add(frame)` | Counts the next frame. It fails with `WrongSize` if the size is wrong. |
| `profile.mark_break()` | Declares that the next frame doesn't follow the last. Call it after a restart, and after frames that were lost or refused. |
| `profile.frame_count`, `profile.repeat_count` | How many frames were accepted, and how many of those were [repeats](#repeated-frames). |
| `profile.bits[bit]` | A bit's `sets`, `rises`, `falls` and `flips()`. |
| `profile.pair_above(bit, order)` | How often a bit flipped along with the next more significant one. |
| `profile.stated_fields()` | The stated fields, in the order that you gave, with their misses so far. |
| `Layout.propose(profile)` | Returns the `fields`, `mirrors` and `patterns` so far. It fails with `NoFrames` if there are none. |
| `layout.byte_order()` | The order of the fields that span bytes, if they agree. Each field also has its own. |
| `field.bits()`, `field.read(frame)` | A field's bits, least significant first, and its value in a frame. |
| `field.misses()` | How many frames broke a stated field's rule. It's none if the field was guessed. |
| `Monitor.new(layout)` | Starts checking frames against the layout's patterns. |
| `monitor.check(frame)` | Returns the patterns that the next frame breaks, or fails with `WrongSize`. |
| `monitor.mark_break()` | Lets the next frame's counters and toggling bits be anywhere. |
| `monitor.forget(pattern)` | Stops checking a pattern that turned out to be an accident. |

A profile keeps no history. It takes about 550 bytes for each byte of a frame, however long the
stream is, and counted about 30 MB of frames a second when it was timed.

## Reading a layout

| Kind | What it means |
|-|-|
| `constant` | Bits of one byte that never changed. |
| `flag` | A bit that changes, and doesn't seem to be part of a number. |
| `counter` | A number that keeps moving one way. It has a step only if that held without exception, repeats aside. If it has skipped, jittered or started over early, it's `uneven`. |
| `measured` | A number that tends to stay near its last value. It's `signed` if it was seen to cross zero. |
| `noise` | Bits that flip like tossed coins, such as a checksum. |
| `stated …` | A field that you stated. If frames broke its rule, it ends with their count, as in `, missed 3`. |

A bit *toggles*, as a heartbeat does, if it flipped between every two neighboring frames with no
break between them, and there was at least one such pair. It gets a pattern, such as
`bit 8 toggles`, unless it lies in a guessed counter that has a step or a stated one with no misses,
whose own pattern covers it.

Counts, constants, mirrors, steps and toggles are facts about your frames. Boundaries, byte orders
and the other kinds are guesses, which need some hundreds of frames in which the instrument is doing
things.

- A number's bits that never changed are proposed as constants. So a 16-bit counter that has only
  reached 1000 has 10 bits, and one that steps by 10 is a constant bit under a step of 5.
- A value that only rose looks like a counter, and so can one that climbs slowly and falls back in a
  few big jumps. A byte of a value that's all noise looks like a checksum.
- A signed value that only rose is read without its sign, so -5 can read as 65531.
- A counter's top bits are flags if they only change across breaks, as in a clock that you captured
  for a few minutes each day. It then seems to wrap early.
- An unsigned value that drops to 0, as at start-up, can look signed, and `field.read` then gives
  negative numbers. If a signed field has constant zeros just above it, try it as unsigned too.
- A value that only jitters around one level, or jumps between a few, may be split in two or more.
  So may one that moves fast, is a multiple of 25 or 100, or updates more slowly than the rest of
  its frame.
- Repeats of a whole frame are left out, but a byte that often stays while others change can look
  like separate flags, even if it's a checksum.
- Floats, BCD, Gray codes and text aren't recognized, and a field has at most 64 bits.

Nothing in the table warns of these, so [state](#stating-the-fields-that-you-know) any field that
you suspect. Five more [captures that mislead](#captures-that-mislead) are below.

The monitor checks five kinds of pattern: constant bits, mirrors, guessed counters that have a step,
bits that toggle, and stated rules. When a guessed counter first reaches a bit that had been
constant, that's reported too, until you `forget` it. It doesn't check the step of an uneven
counter, such as one that starts over at 100, or that steps by 5 and sometimes holds while other
bits change. A bit of one that toggles is still checked.

## Captures that mislead

Frames can't always settle what was sent, so a believable table can still have a wrong number in it.
Each of these has one rule. Where a rule stops, you can always
[state the field](#stating-the-fields-that-you-know), which overrides them all.

**One blank or garbled frame.** With the repeats left out, a bit that differs in just one frame is a
flag, unless it's stated or is in a counter that has a step. It isn't constant, so it isn't watched
as one.

- That goes for a value's own bits too. If it was negative in just one frame, its sign bits are
  flags. Capture for longer, or state it.
- The rule stops at two bad frames, and at a bit that also changes in good ones. And a bad frame can
  still make a counter uneven, or split off its top bits. Leave such frames out, and call
  `mark_break` in their place.

**An occasional "no reading" code,** such as 0xffff or 0x8000. A smooth value takes in the next bit
up if that flips with its top bit too often for chance, and only occasionally without it. The code
has to show in the carries just below, too.

- The code isn't recognized, so `field.read` gives a number for it, which may look real. Test a
  frame for the code before you read it. Bits that only the code changes may be flags, or sign bits.
- The rule stops at about one code in 100 frames, repeats aside, and at top bits that seldom
  carried. Leave out the frames with the code, and call `mark_break` in their place.
- A flag just above a noisy value can pass the same test, if it often flips with the value's top
  bit. State it as a one-bit value.

**An xor checksum beside a value's high byte.** It seems to carry into that byte, just as the low
byte does. Of two such bytes, the low one is that whose own carries are clean further down from its
top bit, where a carry is clean if the upper bit never flipped without the lower.

- The checksum is then a field of its own, which often looks `measured`.
- The rule stops if the two are equally clean, as when the checksum's other bytes only change its
  noisy bits, or when a bad frame or a code has spoiled both. Either may then be chosen, and a tie
  tends to go to little-endian. If the byte at one end of a frame is part of a number, or looks like
  one, state it as an `:xor`, and see whether it misses.

**A quick signed wave.** Two or more bits that copy each other are the sign of the bits below if
they flip in 10% to 80% of the steps, and depend on the bit just below in when they flip or which
way.

- The rule stops at about four frames to a cycle, and at a wave so large that it has only one sign
  bit. Look for an unsigned value under busy flags, and state them together as a signed value.
- The wave's low bits may still be split off, since it moves fast.

**A flag that shows a value's sign,** such as "charging" after a current. Where a measured value
would be two or more whole bytes and one more bit on top, and that bit always inverts the one below
it, the bit is a flag and the value is signed.

- An unsigned value that wanders across 65536 is read that way too, unless you state it.
- The rule stops at a value of one byte, or one that starts partway through a byte. It also stops if
  the flag failed to invert the sign in any frame, even a blank one, if a second flag follows it in
  step, or if it's beside the value's low byte. If a number has a bit or two beyond its whole bytes,
  try stating those as one-bit values.

## Repeated frames

A *repeat* is an accepted frame that equals the last accepted one in every byte, with no break
between them. Fields are proposed as if the repeats had been left out, so their bits, byte orders
and kinds don't depend on how fast you poll, or on an idle spell.

A repeat is still among a profile's frames, steps and set counts, and a pattern has to have held in
it too. So after even one repeat:

- A guessed counter is still `counter, step 1`, say, but its pattern is `step by 1 or 0`.
- No bit is said to toggle.
- A stated counter has a miss for each repeat, so it isn't checked. A wrong checksum is a miss each
  time that it's repeated.

If you want those checked strictly, drop the repeats yourself, for both the profile and the monitor.

The guesses don't see how long an instrument stayed idle, which matters if little else in the frame
changes. Two neighboring flags can then look like one `measured` value, and flags that change rarely
but together look like `noise`. A flag beside a slow counter may be taken for part of it, which
makes the counter uneven. Stating such a flag as a one-bit value keeps it apart.

## Stating the fields that you know

Say that 3,000 frames gave this table:

```text
bits   width  order   kind
0-7    8      -       constant 0x7e
8-19   12     little  counter, step 1
20-23  4      -       constant 0x0
24-31  8      -       measured, unsigned
```

You suspect that the counter has 16 bits, and hasn't reached the top four yet, and that the last
byte is an xor of the others. A field's `low_bit` is the first number in its `bits` column, in
either byte order. Copy that and the order, correct the rest, and give the same frames to a new
profile:

```stet
import local/bitprofile { Checksum, Profile, StatedCounter, StatedField }

var profile = Profile.with_fields(4, [
  StatedField {
    low_bit: 8,
    width: 16,
    byte_order: :little_endian,
    kind: :counter(StatedCounter { step: 1 }),
  },
  StatedField {
    low_bit: 24,
    width: 8,
    kind: :checksum(Checksum { method: :xor, first_byte: 0, last_byte: 2 }),
  },
])
```
```text
bits   width  order   kind
0-7    8      -       constant 0x7e
8-23   16     little  stated counter, step 1 mod 65536
24-31  8      -       stated xor of bytes 0-2
```

Neither row ends with `missed`, so both hunches held in every frame, and a monitor will check them.
[demo/corrected.stet](demo/corrected.stet) is the whole program.

| `kind` | A frame breaks its rule if |
|-|-|
| `:value(:signed)` or `:value(:unsigned)` | Never. `field.read` uses the sign. |
| `:counter(StatedCounter { step: -1, modulus: 100 })` | The field isn't below the modulus. Or it isn't the last accepted frame's plus the step, modulo the modulus, unless the frame is the first or follows a break. |
| `:checksum(Checksum { method: :sum, first_byte: 0, last_byte: 4 })` | The field differs from the checksum of those bytes, both ends included. |

- A field has 1 to 64 bits, and needs a `byte_order` if it spans bytes. It lies inside the frame,
  and overlaps no other.
- A modulus is from 2 up to 2 to the power of the width, which is the default. A step isn't 0, and
  is smaller in size than the modulus.
- A checksum is a `:sum` (8 or 16 bits, wrapping), an `:xor` (8) or a `:crc16` (CRC-16/MODBUS, 16).
  It fills whole bytes outside its range, which has one or more of the frame's bytes.
- Any other list is refused. The `BadField` has the field's `index` in your list and its `problem`,
  and prints as in `stated field 1 overlaps stated field 0`.

A frame that breaks a rule is a *miss*, and is tallied like any other. A rule with no misses is a
pattern, however few the frames were, and one with misses isn't checked at all. So one corrupt frame
turns off the watching of a stated checksum. Constants and mirrors that name a stated bit aren't
patterns, though the mirrors are still listed.

## What's proved

A list of stated fields is refused exactly if it doesn't meet the terms above, and checking it never
panics. With an empty list, the profile is the one that `Profile.new` gives.

For any stated fields, and any sequence of frames and breaks, a profile's counts are right:

- Every bit's sets, rises, falls and flips are exact, and so are its counts with its neighbor in
  either byte order. None of those counts a flip across a break.
- The count of repeats is exact. A repeat changes no count of flips, alone or with a neighbor, and
  doesn't change which bits are constant, or which differ in just one frame.
- Each stated field's misses are exact. For a `crc16`, that's against the bit-by-bit definition in
  Stet's `crc`. That its constants are those of MODBUS is only tested.
- A frame is refused exactly if its size is wrong, and then nothing changes. That's true of a
  monitor too.

There's a layout whenever there's been a frame, and proposing it never panics. What it says of those
frames is true:

- Every bit of the frame is in exactly one field, and no field runs off either end of the frame.
- Each stated field is there as it was stated, with its exact misses, and no other is called stated.
- Any other bit is in a constant field exactly if it had the same value in every frame, and that
  field's value is the one that it had.
- A guessed bit that differs in just one frame, repeats aside, is a flag or is in a counter that has
  a step.
- `layout.mirrors` calls a bit a copy or an inverse only if it was one in every frame. It has every
  changing bit that always mirrored an earlier one, with the earliest as its source.
- If a guessed counter has a step, it moved by that step from each frame to the next, breaks and
  repeats aside. It wraps at the field's width. For "step 1 or 0", it moved by one of those.
- If a guessed counter always moved by the same amount, breaks and repeats aside, it's given that
  step. Its pattern then lets it hold exactly if there was a repeat.
- A bit has a toggling pattern exactly if it toggled, and isn't in a guessed counter that has a step
  or a stated one with no misses.
- A stated counter or checksum is a pattern exactly if it had no misses.
- Each constant bit and each listed mirror is a pattern, unless it names a stated bit. So two bits
  whose source is a stated bit aren't checked against each other.
- `field.read` returns the number that the field's bits spell, in two's complement if its kind is
  `signed`. So a counter never reads as negative. The answer is none exactly if the field doesn't
  lie inside the frame.

It isn't proved that a guess is right. A steady counter may be joined to the flag beside it, and the
two called uneven. A signed value may be called unsigned, or a checksum taken for part of a value.

For any sequence of checks, breaks and forgets, a monitor reports what it should:

- It starts with its layout's patterns, which include each guessed step. Each of them held
  throughout the profiled stream, repeats included.
- It reports a pattern exactly if the frame breaks it and it hasn't been forgotten. A counter or a
  toggling bit is compared with the last frame that was accepted, unless a break has come since.
- No toggling pattern is reported for the first frame, or the first after a break.
- If any bit toggled, even in a counter, a new monitor that's given the same frame twice reports the
  second.
- None of its calls panics.

A monitor only checks those patterns, and [repeats](#repeated-frames) leave it fewer. If the profile
had even one repeat, no bit toggled, every stated counter missed and every guessed one may hold. So
an instrument that hangs isn't reported.

The laws about whole streams are in [proved.stet](proved.stet), with the longer proofs in
[proofs/](proofs). The rest are claims on `Layout`, `Field.read`, `Profile.with_fields`,
`Profile.add` and the monitor's methods.

## What's only tested

- The guesses: where a guessed field that changes begins and ends, its byte order, its kind and its
  sign, and `layout.byte_order()`. They're tested against made-up instruments whose layouts are
  known. No real capture has been tried, and the tests don't pin the exact thresholds in links.stet
  and classify.stet. That includes the rules for "no reading" codes, xor checksums, quick waves and
  sign flags, and that a counter with a step keeps a bit that differs in one frame.
- That a stream has the same fields as it would without its repeats, apart from their misses. That's
  tested on random instruments, with random stated fields, and on every stream of five three-bit
  frames.
- That a counter which sometimes holds is given a step, and that a step is given with the right
  sign. The proofs take 201 and -55 as the same step of a byte.
- That a constant field takes in all the constant bits next to it in its byte, unless they're
  stated.
- The order of a layout's fields, mirrors and patterns, and that no mirror or pattern comes twice.
- The printed forms, the sizes in a `WrongSize`, and the field and the problem in a `BadField`.

## What's checked at run time

The laws about profiles cover the calls that return. The sums in `profile.add` are checked at run
time, and would panic if a count passed 2^56. Printing isn't proved free of panics either. A frame
size below 1, or asking about a bit that's outside the frame, is a caller's mistake and panics.
