# Reviews

## 2027-01-09, at fc47da5

Two bugs, both in the guesses. No count, constant, mirror, miss or report was wrong, and nothing
panicked.

What I tried, through a caller that isn't committed:
- 4,000 random streams against a plain model, with stated fields of 1 to 64 bits in both orders,
  breaks, repeats, refused frames and corrupted bits. The repeats, misses, patterns, reports and
  `field.read` all agreed, and the fields were those of the stream without its repeats.
- Frames built from known answers: counters with about 160 steps and every modulus from 3 to 255,
  clocks, waves, fields sent twice, and 1,200 mixed instruments that end in a real sum or xor.
- Frames of up to 256 KB, 40,000 stated fields, and streams of 300,000 frames. Each took seconds at
  most. The slowest call was `forget`, at 12 s for half the patterns of a 16 KB frame.
- README.md's first example from another project, and adding to a profile after proposing from it.

Below, n runs from 0 to 2,999 unless it's given. r(n) is the byte that TICKET.md draws: start with
x = 1, replace x with (1103515245 x + 12345) mod 2^31, and take (x div 65536) mod 256.

### Bugs

**1. An xor checksum is taken for the low byte of the value before it, and the byte order is wrong.**
- Input: let v be 500 + min(n mod 1000, 1000 - n mod 1000) + r(n) mod 4. Let s be 0x80 if n mod 1000
  is below 500, and else 0, like a "heating" flag. Profile the frames
  [s, v mod 256, v div 256, the xor of those three].
- Right: bits 8-17 are one little-endian measured value, and [0x80, 90, 2, 216] reads as 602. That's
  what was sent, and what the program gives if s is always 0, or if the checksum is left off or
  stated. SPEC.md asks for boundaries and byte order, the value moves gradually, and none of the
  limits in README.md covers it.
- Got: bits 8-15 are a value of their own, and `24-31 16-17` are a big-endian measured value, which
  reads as 728 in that frame. `layout.byte_order()` is big-endian. The readings have the right high
  byte, so they look believable. It's the same with 300,000 frames, and if s changes only once, from
  0 to 0x80 at n = 1,500.
- How often: with a slow wave for v, it was wrong in 100 of 100 instruments whose flag showed the
  direction, and in 23 of 100 whose flag changed at random. With a sum, or a big-endian value, it
  never was.
- A big-endian frame can go wrong too, if its checksum comes first. For [the xor of the next two,
  n div 256, n mod 256], the checksum and the high byte are a little-endian `counter, uneven`.

**2. A signed value that oscillates quickly is called unsigned, and its sign bits become flags.**
- Input: round(1000 sin(0.77 n)), as a little-endian 16-bit number in two's complement. That's about
  eight frames to a cycle, like 50 Hz sampled at 400 Hz.
- Right: one signed field, in which frame 5 reads as -651. README.md says that a value is `signed` if
  it was seen to cross zero, and this one did so 735 times. NOTES.md says that a value whose top bits
  only ever flip together, and the same way, is signed, and bits 10-15 do just that.
- Got: bits 0-9 are `measured, unsigned`, and frame 5 reads as 373. Bits 10 to 15 are six flags. It's
  the same with 300,000 frames.
- How often: of 500 slightly noisy waves with 4 to 8 frames to a cycle, 329 had their sign as a flag.
  With 10 or more frames to a cycle, none did.

### For the owner to decide

README.md or NOTES.md names the first five, or part of them. Each could still hurt a user.

1. **Should one repeat stop a hang from being reported?** Profile [0xa5, n mod 2] for n below 1,000,
   and give the last frame twice. A monitor then reports nothing for a heartbeat that has stopped.
   Without that repeat, it reports `bit 8 toggles`. A counter that sticks is missed in the same way,
   though its row still says `counter, step 1`.
2. **Should a repeat be a miss for a stated counter?** Profile [n mod 256] for n below 1,000, each
   given twice. The guess is `counter, step 1`. State just that, and the row ends with `missed 1000`,
   so a right hunch looks wrong. There are then no patterns, and 5, 77, 3 goes unreported. One repeat
   is enough. The ticket asks for the shorter stream's kinds, "whether or not I've stated some".
3. **Should flags become numbers when little else changes?** For n below 20,000,
   [(n div 70) mod 2 + 2 ((n div 30) mod 2)] is one signed value, and [r(n div 20)] is `noise`. The
   second follows the ticket, but NOTES.md still says that bits which change rarely are separate
   flags, even if they often change together.
4. **Should a flag be able to turn off a counter's check?** In [n mod 256, (n div 512) mod 2], bits
   0-8 are `counter, uneven`, so a jump from 1 to 100 goes unreported.
5. **Should a signed value that only rose be read with its sign?** A 16-bit -100 + n div 10, like a
   freezer that's warming, is `counter, step 1`, and -5 reads as 65531. README.md warns of the kind,
   but not of the reading.
6. **Should README.md warn that a fast, smooth value may be split?** A little-endian
   round(12000 + 9000 sin(n / 45)) is two measured values, one in each byte, with no byte order. Waves
   whose largest step was near 200 or 1,000 were split 87 times in 100, and none at 150 or less.

## 2027-01-09, second review, at 7acfbfe

Three more bugs, all in the guesses, and each gives wrong readings with no warning. Nothing
panicked. The code hasn't changed since the review above, so its bugs and questions still stand.

That review mostly guessed from clean streams, so I tried these, through a caller that isn't
committed:
- Captures with faults: a blank or garbled frame, flipped bits, and "no reading" codes.
- Neighbors that depend on each other: alarms, sign flags, parity, complements and twin channels.
- Captures made of several sessions or short bursts, and timestamps from seconds to nanoseconds.
- 28 kinds of signal alone, and 11,664 streams with two unrelated signals side by side, in both
  orders. Only 10 of those streams got a wrong layout.
- 1,000 instruments with a CRC. Stating any one field left the other guesses as they were. Playing
  the stream backward, or inverting every bit, moved no boundary and changed no byte order.
- Both demos.

Below, n and r(n) are as above, and t(p) is min(n mod p, p - n mod p). A value is 16 bits,
little-endian and in two's complement, unless it says otherwise. Each bug's input gives the same
result with 300,000 frames.

### Bugs

**1. One blank or garbled frame joins a bit of the next byte to a number, and spoils its readings.**
- Input: let v be -100 + t(400) + r(n) mod 4. Profile [0, 0, 0], as an instrument might send at
  power-up, and then the frames [v's two bytes, 0x0d].
- Right: bits 0-15 are a signed value, and [53, 0, 0x0d] reads as 53. That's what was sent, and what
  the program gives without the first frame. Bit 16 is no longer constant, but it flipped only once,
  and stayed set through 25 changes of sign. README.md's warning about zeros at start-up is only
  that an unsigned value can look signed.
- Got: bits 0-16 are `measured, signed`, and that frame reads as -65483. Every reading of 0 or more
  is out by 65,536.
- A counter goes wrong too. After [0, 0] and then [0xa5, n mod 256], bits 7-15 are one counter, and
  [0xa5, 100] reads as 201.
- How often: of 200 instruments with a counter and two values between constant bytes, a number took
  in a bit of another byte in 99 with a blank first frame, 136 with a blank frame later, and 142 with
  one random frame. None did with no fault, with up to ten single flipped bits, or with a break
  declared after the blank first frame.

**2. A flag that shows a value's sign is joined to it, and the value is called unsigned.**
- Input: with the same v, profile [v's two bytes, 1 if v >= 0 and else 0]. That's like a battery's
  current, followed by a "charging" flag.
- Right: bits 0-15 are a signed value, so [50, 0, 1] reads as 50 and [206, 255, 0] as -50. Bit 16 is
  a flag that inverts the sign. SPEC.md expects bits that invert one another, and README.md says
  that a value is `signed` if it was seen to cross zero. The value and the flag come out right if
  the flag is bit 17.
- Got: bits 0-16 are `measured, unsigned`, and those frames read as 65586 and 65486. The printed
  layout shows no flag and no inverse. It's the same for a big-endian value with the flag before it.
- How often: in 100 of 100 slow waves around zero, and in 91 of 100 if the flag means v > 0.
- A flag before a little-endian value can reverse its order. For [1 if v < 0 and else 0, v's two
  bytes], bits `8-15 0` are a big-endian value and the high byte is eight flags, so a later 300 reads
  as 44. That happened for waves of up to 200 each way, and not from 300 up.

**3. An occasional "no reading" code cuts the top bits off a smooth value.**
- Input: let v be 500 + t(1000) + r(n) mod 4. Profile v's two bytes, but send 0xffff in their place
  when n mod 200 is 199. That's 15 frames of the 3,000.
- Right: bits 0-9 are in one little-endian value, and [132, 3] reads as 900, as it does without the
  codes. The value moves gradually, and its carries are still there in the other frames. README.md
  and NOTES.md warn that dropouts to 0 can change a value's sign, but not that it can be split.
- Got: bits 0-7 are `measured, unsigned`, bits 8 to 15 are eight flags, and that frame reads as 132.
- How often: of 100 slow waves with 0xffff in random frames, 13 lost bits at one frame in 1,000, 41
  at three, and 78 at ten. With 0x8000 as the code, it was 5, 29 and 68.

### For the owner to decide

README.md or NOTES.md names the first three, or part of them.

1. **Should one corrupt frame turn off a stated checksum?** State byte 2 as the xor of bytes 0-1.
   Profile [0xa5, n mod 256, their xor], with the 0xa5 of frame 1,234 changed to 0xa4. The row ends
   with `missed 1`, so the checksum isn't watched, and that frame still makes bit 0 a flag. A monitor
   then reports nothing for [0xa4, 0, 0].
2. **Should a counter's top bits be flags if they only change between sessions?** Profile the 32-bit
   little-endian Unix time 1799452800 + n mod 300 + 86400 (n div 300), with a break before each new
   300. That's five minutes a day for ten days. It's an 11-bit counter and nine flags, so it reads as
   wrapping every 2,048 seconds.
3. **Should a value be split because the frames come faster than it updates?** Let v be
   round(1000 sin((n div 10) / 15)), and profile [v's two bytes, 0, n mod 256]. The counter means that
   no frame is a repeat, and bits 0 to 5 become six flags. With n in place of n div 10, it's one
   signed value. The ticket says that the layout shouldn't depend on how fast you poll.
4. **Should README.md warn that a scaled value may be split?** A 32-bit
   625 (200 + t(400) + r(n) mod 2), like sixteenths of a degree sent as ten-thousandths, is two
   measured values, in bits 0-3 and 4-17. Of 120 slow, slightly noisy waves, 99 were split when
   multiplied by 25, and 119 by 100. None was by 5 or 10.
