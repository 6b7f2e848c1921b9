# bitprofile

This Stet package works out what each bit does in a stream of fixed-size binary frames, such as the
status frames of an instrument whose manual is lost. It counts how often each bit is set, flips, and
flips along with its neighbors. From those tallies it proposes fields and their byte order, and
marks the bits that copy or invert one another. Then it can watch later frames, and report those
that break a pattern that had always held.

Its counts are [proved](#whats-proved) to be exact, and its patterns to have held. The fields are
guesses, which are [only tested](#whats-only-tested). If one looks wrong, you can
[look up why](#when-a-guess-is-wrong), and [state the field](#stating-the-fields-that-you-know)
yourself.

## A first run

Give your frames to a `Profile`, propose a `Layout` from it, and then give later frames to a
`Monitor`. To try that, add the package to your project with
`stet add PATH_TO_THIS_FOLDER local/bitprofile`, save this as first.stet, and run
`stet run first.stet`.

```stet
import local/bitprofile { Layout, Monitor, Profile }

// Your frames would come from a file or a serial port.
fn frame_at(n: Int) -> List<u8> {
  [0xa5, u8.wrap(n), if n % 50 < 20 { 0x01 } else { 0x80 }]
}

fn main() {
  var profile = Profile.new(3)
  for n in 0..1000 { profile.add(frame_at(n)) }

  layout = Layout.propose(profile)
  Console.print("{layout}")

  var monitor = Monitor.new(layout)
  for n in [1000, 1001, 1005] {
    for pattern in monitor.check(frame_at(n)) { Console.print("frame {n} breaks: {pattern}") }
  }
}
```
```text
bits   width  order  kind
0-7    8      -      constant 0xa5
8-15   8      -      counter, step 1
16     1      -      flag
17-22  6      -      constant 0x0
23     1      -      flag
bit 23 inverts bit 16
frame 1005 breaks: bits 8-15 step by 1
```

The last line appears because the counter jumped from frame 1001 to frame 1005. In this folder, you
can run the same program with `stet run demo/first.stet`. [demo/main.stet](demo/main.stet) is a
longer example, with measured values and a break.

For good guesses, you need some hundreds of frames in which the instrument is doing things. If it
restarts, or frames are lost, call `mark_break` to say that the next frame doesn't follow the last.

## Reading a layout

Each row of the table is a field, and the lines below it are about single bits. Bit 0 is the least
significant bit of the first byte, and bit 8 is that of the second.

| Kind | What it means |
|-|-|
| `constant` | Bits of one byte that never changed. |
| `flag` | A bit that changes, and doesn't seem to be part of a number. |
| `counter` | A number that keeps moving one way. It has a step only if that held without exception, repeats aside. If it has skipped, jittered or started over early, it's `uneven`. |
| `measured` | A number that tends to stay near its last value. It's `signed` if it was seen to cross zero. |
| `noise` | Bits that flip like tossed coins, such as a checksum. |
| `stated …` | A field that you stated. If frames broke its rule, it ends with their count, as in `, missed 3`. |

A *mirror* is a changing bit that has always copied or inverted an earlier one.

A bit *toggles*, as a heartbeat does, if it flipped between every two neighboring frames with no
break between them, and there was at least one such pair. It gets a pattern, such as
`bit 8 toggles`, unless it lies in a guessed counter that has a step or a stated one with no misses,
whose own pattern covers it.

Counts, constants, mirrors, steps and toggles are facts about your frames. Boundaries, byte orders
and the other kinds are guesses.

## Watching later frames

A monitor checks five kinds of pattern: constant bits, mirrors, guessed counters that have a step,
bits that toggle, and stated rules. When a guessed counter first reaches a bit that had been
constant, that's reported too, until you `forget` it. The monitor doesn't check the step of an
uneven counter, such as one that starts over at 100, or that steps by 5 and sometimes holds while
other bits change. If a bit of such a counter toggles, that's still checked.

## Stating the fields that you know

A field that you state overrides every guess about its bits. Say that 3,000 frames gave this table:

```text
bits   width  order   kind
0-7    8      -       constant 0x7e
8-19   12     little  counter, step 1
20-23  4      -       constant 0x0
24-31  8      -       measured, unsigned
```

You suspect that the counter has 16 bits, and hasn't reached the top four yet, and that the last
byte is an xor of the others. A field's `low_bit` is the first number in its `bits` column, in
either byte order. Copy that and the order, correct the rest, and give the same frames to a new
profile:

```stet
import local/bitprofile { Checksum, Layout, Profile, StatedCounter, StatedField }

fn main() {
  var profile = Profile.with_fields(4, [
    StatedField {
      low_bit: 8,
      width: 16,
      byte_order: :little_endian,
      kind: :counter(StatedCounter { step: 1 }),
    },
    StatedField {
      low_bit: 24,
      width: 8,
      kind: :checksum(Checksum { method: :xor, first_byte: 0, last_byte: 2 }),
    },
  ])

  for n in 0..3000 {
    (low, high) = (u8.wrap(n), u8.wrap(n / 256))
    profile.add([0x7e, low, high, 0x7e ^ low ^ high])
  }

  Console.print("{Layout.propose(profile)}")
}
```
```text
bits   width  order   kind
0-7    8      -       constant 0x7e
8-23   16     little  stated counter, step 1 mod 65536
24-31  8      -       stated xor of bytes 0-2
bit 28 inverts bit 12
bit 29 inverts bit 13
bit 30 inverts bit 14
bit 31 copies bit 15
```

Neither row ends with `missed`, so both hunches held in every frame, and a monitor will check them.
[demo/corrected.stet](demo/corrected.stet) prints both tables, and then catches a damaged frame.

| `kind` | A frame breaks its rule if |
|-|-|
| `:value(:signed)` or `:value(:unsigned)` | Never. `field.read` uses the sign. |
| `:counter(StatedCounter { step: -1, modulus: 100 })` | The field isn't below the modulus. Or it isn't the last accepted frame's plus the step, modulo the modulus, unless the frame is the first or follows a break. |
| `:checksum(Checksum { method: :sum, first_byte: 0, last_byte: 4 })` | The field differs from the checksum of those bytes, both ends included. |

- A field has 1 to 64 bits, and needs a `byte_order` if it spans bytes. It lies inside the frame,
  and overlaps no other.
- A modulus is from 2 up to 2 to the power of the width, which is the default. A step isn't 0, and
  is smaller in size than the modulus.
- A checksum is a `:sum` (8 or 16 bits, wrapping), an `:xor` (8) or a `:crc16` (CRC-16/MODBUS, 16).
  It fills whole bytes outside its range, which has one or more of the frame's bytes.
- Any other list is refused. The `BadField` has the field's `index` in your list and its `problem`,
  and prints as in `stated field 1 overlaps stated field 0`.

A frame that breaks a rule is a *miss*, and is tallied like any other. A rule with no misses is a
pattern, however few the frames were, and one with misses isn't checked at all. So one corrupt frame
turns off the watching of a stated checksum. Constants and mirrors that name a stated bit aren't
patterns, though the mirrors are still listed.

## Repeated frames

A *repeat* is an accepted frame that equals the last accepted one in every byte, with no break
between them. Fields are proposed as if the repeats had been left out, so their bits, byte orders
and kinds don't depend on how fast you poll, or on an idle spell.

A repeat is still among a profile's frames, steps and set counts, and a pattern has to have held in
it too. So after even one repeat:

- A guessed counter is still `counter, step 1`, say, but its pattern is `step by 1 or 0`.
- No bit is said to toggle.
- A stated counter has a miss for each repeat, so it isn't checked. A wrong checksum is a miss each
  time that it's repeated.

If you want those checked strictly, drop the repeats yourself, for both the profile and the monitor.

## The calls

| Call | What it does |
|-|-|
| `Profile.new(size)` | Starts a profile for frames of `size` bytes. |
| `Profile.with_fields(size, stated)` | The same, with a list of stated fields. It fails with `BadField` if one is faulty. |
| `profile.add(frame)` | Counts the next frame. It fails with `WrongSize` if the size is wrong. |
| `profile.mark_break()` | Declares that the next frame doesn't follow the last. Call it after a restart, and after frames that were lost or refused. |
| `profile.frame_count`, `profile.repeat_count` | How many frames were accepted, and how many of those were [repeats](#repeated-frames). |
| `profile.bits[bit]` | A bit's `sets`, `rises`, `falls` and `flips()`. |
| `profile.pair_above(bit, order)` | How often a bit flipped along with the next more significant one. |
| `profile.stated_fields()` | The stated fields, in the order that you gave, with their misses so far. |
| `Layout.propose(profile)` | Returns the `fields`, `mirrors` and `patterns` so far. It fails with `NoFrames` if there are none. |
| `layout.byte_order()` | The order of the fields that span bytes, if they agree. Each field also has its own. |
| `field.bits()`, `field.read(frame)` | A field's bits, least significant first, and its value in a frame. |
| `field.misses()` | How many frames broke a stated field's rule. It's none if the field was guessed. |
| `Monitor.new(layout)` | Starts checking frames against the layout's patterns. |
| `monitor.check(frame)` | Returns the patterns that the next frame breaks, or fails with `WrongSize`. |
| `monitor.mark_break()` | Lets the next frame's counters and toggling bits be anywhere. |
| `monitor.forget(pattern)` | Stops checking a pattern that turned out to be an accident. |

A profile keeps no history. It takes about 550 bytes for each byte of a frame, however long the
stream is, and counted about 30 MB of frames a second when it was timed.

Each call of `forget` goes through all of a monitor's patterns, so many calls are slow on a large
frame. Forgetting half the patterns of a 16 KB frame took 12 seconds.

## When a guess is wrong

Frames can't always settle what was sent, so a believable table can still have a wrong number in it,
and nothing in the table warns of that. Look below for what you see. Whatever the cause, you can
always [state the field](#stating-the-fields-that-you-know).

Some of the causes are bad frames, such as a blank one at power-up, or one with a "no reading" code
in place of a value. To leave those out, call `mark_break` in their place. The package has
[five rules](#the-five-rules-for-misleading-captures) for such captures, and the lists here say
where each rule stops.

### Part of a number is `constant`

- A number's bits that never changed are proposed as constants. So a 16-bit counter that has only
  reached 1000 has 10 bits, and one that steps by 10 is a constant bit under a step of 5.

### There's a `flag` where you expected a number or a constant

- A bit that differs in just one frame is a flag, and isn't watched as a constant. That goes for a
  value's own bits too, so if it was negative in just one frame, its sign bits are flags. Leave the
  frame out if it's bad, and otherwise capture for longer.
- A counter's top bits are flags if they only change across breaks, as in a clock that you captured
  for a few minutes each day. It then seems to wrap early. A bad frame can split them off too.
- Bits that only a "no reading" code changes may be flags. A steady value that sometimes drops to 0
  turns into flags in the same way.
- A code can cut off a value's top bits if it comes in more than about one frame of 100, repeats
  aside, or if those bits seldom carried. Leave out the frames with the code.
- An unsigned value under busy flags may be a signed wave. That happens if it has fewer than about
  four frames to a cycle, or is so large that it has only one sign bit. State the value and the
  flags together as a signed value.
- Repeats of a whole frame are left out, but a byte that often stays while others change can look
  like separate flags, even if it's a checksum.

### One value is split over several rows

- A value that only jitters around one level, or jumps between a few, may be split in two or more.
  So may one that is a multiple of 25 or 100, or updates more slowly than the rest of its frame.
- A value that moves fast may be split too, so a quick wave may keep its sign and lose its low bits.
- A byte of a value that's all noise looks like a checksum, and is called `noise`.
- A field has at most 64 bits.

### A number has a bit or two too many

- A flag just above a noisy value can be taken for its top bit, if the two often flip together.
- A flag that shows a value's sign can be joined to it, if the value has one byte or starts partway
  through a byte. So can one that failed to invert the sign in any frame, even a blank one, one that
  a second flag follows in step, or one that's beside the value's low byte.
- Bad frames can add a bit to a number, if there are two or more of them, or if the bit also changes
  in good frames. Leave them out.

If a number has a bit or two beyond its whole bytes, try stating those as one-bit values.

### A `counter` is really a measured value

- A value that only rose looks like a counter, and so can one that climbs slowly and falls back in a
  few big jumps.

### A steady counter is `uneven`

- A flag beside a counter may be taken for part of it, especially if the counter is slow and little
  else changes. Its step then isn't watched. Stating the flag as a one-bit value keeps it apart.
- One bad frame can make a counter uneven, and so can lost frames with no break declared.

### Flags or a checksum are called `measured` or `noise`

- The guesses don't see how long an instrument stayed idle, which matters if little else in the
  frame changes. Two neighboring flags can then look like one `measured` value, and flags that
  change rarely but together look like `noise`. State each as a one-bit value.
- An xor checksum that's a field of its own often looks `measured`.

### The sign is wrong

- A signed value may be called unsigned, as when its sign bits are taken for flags, or a flag is
  joined to it.
- A signed value that only rose is a counter. It's read without its sign, so -5 can read as 65531.
- An unsigned value that drops to 0, as at start-up, can look signed, and `field.read` then gives
  negative numbers. If a signed field has constant zeros just above it, try it as unsigned too.
- Bits that only a "no reading" code changes may be taken for sign bits.
- An unsigned value that wanders across 65536 is read as a signed value and a flag, so 65586 reads
  as 50.

### The byte order is wrong

- A checksum may be taken for part of a value. An xor beside a value's high byte can pass for its
  low byte if the two have equally clean carries, as when the checksum's other bytes only change its
  noisy bits, or when a bad frame or a code has spoiled both. Either may then be chosen, and a tie
  tends to go to little-endian. If the byte at one end of a frame is part of a number, or looks like
  one, state it as an `:xor`, and see whether it misses.

### The row looks right, but some readings don't

- A "no reading" code isn't recognized, so `field.read` gives a number for it, which may look real.
  Test a frame for the code before you read it.
- Floats, BCD, Gray codes and text aren't recognized.

### The five rules for misleading captures

Each rule has a file of its own, with its tests beside it.

1. **[One blank or garbled frame](misleading/bad_frames.stet).** With the repeats left out, a bit
   that differs in just one frame is a flag, unless it's stated or is in a counter that has a step.
2. **[An occasional "no reading" code](misleading/no_reading_codes.stet),** such as 0xffff or
   0x8000. A smooth value takes in the next bit up if that flips with its top bit too often for
   chance, and only occasionally without it. The code has to show in the carries just below, too.
3. **[An xor checksum beside a value's high byte](misleading/xor_checksums.stet).** It seems to
   carry into that byte, just as the low byte does. Of two such bytes, the low one is that whose own
   carries are clean further down from its top bit, where a carry is clean if the upper bit never
   flipped without the lower. The checksum is then a field of its own.
4. **[A quick signed wave](misleading/quick_waves.stet).** Two or more bits that copy each other are
   the sign of the bits below if they flip in 10% to 80% of the steps, and depend on the bit just
   below in when they flip or which way.
5. **[A flag that shows a value's sign](misleading/sign_flags.stet),** such as "charging" after a
   current. Where a measured value would be two or more whole bytes and one more bit on top, and
   that bit always inverts the one below it, the bit is a flag and the value is signed. Whole bytes
   start at a byte's edge.

## What's proved

These hold for any stated fields, and any sequence of frames and breaks. Each line ends with the
name of its law, which is in the file that its heading links to. A name with a capital letter is a
type or a call of the package, which carries the claim itself.

**[Counts](laws/counts.stet)**

- Every bit's sets, rises, falls and flips are exact, and so are its counts with its neighbor in
  either byte order. None of those counts a flip across a break. (`counts_are_exact`)
- The count of repeats is exact. (`repeats_are_exact`)
- A repeat changes no count of flips, alone or with a neighbor, and doesn't change which bits are
  constant, or which differ in just one frame. (`repeat_last`)
- A frame is refused exactly if its size is wrong, and then nothing changes. That's true of a
  monitor too. (`Profile.add`, `Monitor.check`)

**[Stated fields](laws/stated_fields.stet)**

- A list of stated fields is refused exactly if it doesn't meet the
  [terms](#stating-the-fields-that-you-know), and checking it never panics. With an empty list, the
  profile is the one that `Profile.new` gives. (`Profile.with_fields`)
- Each stated field is in the layout as it was stated, and no other is called stated.
  (`fields_are_as_stated`)
- Each stated field's misses are exact, in the profile and in the layout. For a `crc16`, that's
  against the bit-by-bit definition in Stet's `crc`. That its constants are those of MODBUS is only
  tested. (`misses_are_exact`)

**[Fields](laws/fields.stet)**

- There's a layout whenever there's been a frame, and proposing it never panics. (`Layout.propose`)
- Every bit of the frame is in exactly one field, and no field runs off either end of the frame.
  (`Layout`)
- A guessed bit is in a constant field exactly if it had the same value in every frame.
  (`constants_never_changed`)
- A constant field's value is the one that it had in every frame. (`constants_have_their_values`)
- A guessed bit that differs in just one frame, repeats aside, is a flag or is in a counter that has
  a step. (`outliers_stay_apart`)
- `field.read` returns the number that the field's bits spell, in two's complement if its kind is
  `signed`. So a counter never reads as negative. The answer is none exactly if the field doesn't
  lie inside the frame. (`Field.read`)

**[Mirrors](laws/mirrors.stet)**

- `layout.mirrors` calls a bit a copy or an inverse only if it was one in every frame.
  (`mirrors_always_held`)
- It has every changing bit that always mirrored an earlier one, with the earliest as its source.
  (`no_mirror_is_missed`)

**[Counters](laws/counters.stet)**

- If a guessed counter has a step, it moved by that step from each frame to the next, breaks and
  repeats aside. It wraps at the field's width. For "step 1 or 0", it moved by one of those.
  (`steps_always_held`)
- If a guessed counter always moved by the same amount, breaks and repeats aside, it's given that
  step. (`no_step_is_missed`)

**[Patterns](laws/patterns.stet)**

- Each constant bit and each listed mirror is a pattern, unless it names a stated bit.
  (`constants_and_mirrors_are_watched`)
- No other mirror is a pattern, and nor is a constant or a mirror that names a stated bit. So two
  bits whose source is a stated bit aren't checked against each other.
  (`no_pattern_is_out_of_place`)
- Each guessed step is a pattern. Unless the counter's kind already says "or 0", that pattern lets
  it hold exactly if there was a repeat. (`steps_are_watched`)
- A bit has a toggling pattern exactly if it toggled, and isn't in a guessed counter that has a step
  or a stated one with no misses. (`toggles_are_watched`)
- A stated counter or checksum is a pattern exactly if it had no misses. (`kept_rules_are_watched`)

**[Watching](laws/watching.stet)**

- A monitor starts with its layout's patterns. Each of them held throughout the profiled stream,
  repeats included. (`Monitor.new`, `monitor_of`)
- If any bit toggled, even in a counter, a new monitor that's given the same frame twice reports the
  second. (`report_of_hang`)
- After any checks, breaks and forgets, it reports a pattern exactly if the frame breaks it and it
  hasn't been forgotten. A counter or a toggling bit is compared with the last frame that was
  accepted, unless a break has come since. (`report_after`, `check_frame`)
- No toggling pattern is reported for the first frame, or the first after a break, and none of a
  monitor's calls panics. (`report_after`)

A monitor only checks those patterns, and [repeats](#repeated-frames) leave it fewer. If the profile
had even one repeat, no bit toggled, every stated counter missed and every guessed one may hold. So
an instrument that hangs isn't reported.

## What's only tested

It isn't proved that any guess is right. These are the things that only the tests check:

- The guesses: where a guessed field that changes begins and ends, its byte order, its kind and its
  sign, and `layout.byte_order()`. They're tested against made-up instruments whose layouts are
  known. No real capture has been tried, and the tests don't pin the exact thresholds that the
  guesses use. That includes the rules for "no reading" codes, xor checksums, quick waves and sign
  flags, and that a counter with a step keeps a bit that differs in one frame.
- That a stream has the same fields as it would without its repeats, apart from their misses. That's
  tested on random instruments, with random stated fields, and on every stream of five three-bit
  frames.
- That a counter which sometimes holds is given a step, and that a step is given with the right
  sign. The proofs take 201 and -55 as the same step of a byte.
- That a constant field takes in all the constant bits next to it in its byte, unless they're
  stated.
- The order of a layout's fields, mirrors and patterns, and that no mirror or pattern comes twice.
- The printed forms, the sizes in a `WrongSize`, and the field and the problem in a `BadField`.

## What's checked at run time

The laws about profiles cover the calls that return. The sums in `profile.add` are checked at run
time, and would panic if a count passed 2^56. Printing isn't proved free of panics either. A frame
size below 1, or asking about a bit that's outside the frame, is a caller's mistake and panics.
