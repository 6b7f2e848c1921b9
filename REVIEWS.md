# Reviews

## 2027-01-09, at fc47da5

Two bugs, both in the guesses. No count, constant, mirror, miss or report was wrong, and nothing
panicked.

What I tried, through a caller that isn't committed:
- 4,000 random streams against a plain model, with stated fields of 1 to 64 bits in both orders,
  breaks, repeats, refused frames and corrupted bits. The repeats, misses, patterns, reports and
  `field.read` all agreed, and the fields were those of the stream without its repeats.
- Frames built from known answers: counters with about 160 steps and every modulus from 3 to 255,
  clocks, waves, fields sent twice, and 1,200 mixed instruments that end in a real sum or xor.
- Frames of up to 256 KB, 40,000 stated fields, and streams of 300,000 frames. Each took seconds at
  most. The slowest call was `forget`, at 12 s for half the patterns of a 16 KB frame.
- README.md's first example from another project, and adding to a profile after proposing from it.

Below, n runs from 0 to 2,999 unless it's given. r(n) is the byte that TICKET.md draws: start with
x = 1, replace x with (1103515245 x + 12345) mod 2^31, and take (x div 65536) mod 256.

### Bugs

**1. An xor checksum is taken for the low byte of the value before it, and the byte order is wrong.**
- Input: let v be 500 + min(n mod 1000, 1000 - n mod 1000) + r(n) mod 4. Let s be 0x80 if n mod 1000
  is below 500, and else 0, like a "heating" flag. Profile the frames
  [s, v mod 256, v div 256, the xor of those three].
- Right: bits 8-17 are one little-endian measured value, and [0x80, 90, 2, 216] reads as 602. That's
  what was sent, and what the program gives if s is always 0, or if the checksum is left off or
  stated. SPEC.md asks for boundaries and byte order, the value moves gradually, and none of the
  limits in README.md covers it.
- Got: bits 8-15 are a value of their own, and `24-31 16-17` are a big-endian measured value, which
  reads as 728 in that frame. `layout.byte_order()` is big-endian. The readings have the right high
  byte, so they look believable. It's the same with 300,000 frames, and if s changes only once, from
  0 to 0x80 at n = 1,500.
- How often: with a slow wave for v, it was wrong in 100 of 100 instruments whose flag showed the
  direction, and in 23 of 100 whose flag changed at random. With a sum, or a big-endian value, it
  never was.
- A big-endian frame can go wrong too, if its checksum comes first. For [the xor of the next two,
  n div 256, n mod 256], the checksum and the high byte are a little-endian `counter, uneven`.

**2. A signed value that oscillates quickly is called unsigned, and its sign bits become flags.**
- Input: round(1000 sin(0.77 n)), as a little-endian 16-bit number in two's complement. That's about
  eight frames to a cycle, like 50 Hz sampled at 400 Hz.
- Right: one signed field, in which frame 5 reads as -651. README.md says that a value is `signed` if
  it was seen to cross zero, and this one did so 735 times. NOTES.md says that a value whose top bits
  only ever flip together, and the same way, is signed, and bits 10-15 do just that.
- Got: bits 0-9 are `measured, unsigned`, and frame 5 reads as 373. Bits 10 to 15 are six flags. It's
  the same with 300,000 frames.
- How often: of 500 slightly noisy waves with 4 to 8 frames to a cycle, 329 had their sign as a flag.
  With 10 or more frames to a cycle, none did.

### For the owner to decide

README.md or NOTES.md names the first five, or part of them. Each could still hurt a user.

1. **Should one repeat stop a hang from being reported?** Profile [0xa5, n mod 2] for n below 1,000,
   and give the last frame twice. A monitor then reports nothing for a heartbeat that has stopped.
   Without that repeat, it reports `bit 8 toggles`. A counter that sticks is missed in the same way,
   though its row still says `counter, step 1`.
2. **Should a repeat be a miss for a stated counter?** Profile [n mod 256] for n below 1,000, each
   given twice. The guess is `counter, step 1`. State just that, and the row ends with `missed 1000`,
   so a right hunch looks wrong. There are then no patterns, and 5, 77, 3 goes unreported. One repeat
   is enough. The ticket asks for the shorter stream's kinds, "whether or not I've stated some".
3. **Should flags become numbers when little else changes?** For n below 20,000,
   [(n div 70) mod 2 + 2 ((n div 30) mod 2)] is one signed value, and [r(n div 20)] is `noise`. The
   second follows the ticket, but NOTES.md still says that bits which change rarely are separate
   flags, even if they often change together.
4. **Should a flag be able to turn off a counter's check?** In [n mod 256, (n div 512) mod 2], bits
   0-8 are `counter, uneven`, so a jump from 1 to 100 goes unreported.
5. **Should a signed value that only rose be read with its sign?** A 16-bit -100 + n div 10, like a
   freezer that's warming, is `counter, step 1`, and -5 reads as 65531. README.md warns of the kind,
   but not of the reading.
6. **Should README.md warn that a fast, smooth value may be split?** A little-endian
   round(12000 + 9000 sin(n / 45)) is two measured values, one in each byte, with no byte order. Waves
   whose largest step was near 200 or 1,000 were split 87 times in 100, and none at 150 or less.
