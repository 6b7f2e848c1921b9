# Notes

## Open questions about the spec
None.

## Rules that must always hold
1. Every bit's set count and flip count is exact, and so is the count of repeats.
2. No flip is counted across a declared break, and no frame is reported for failing to flip a bit across one.
3. Every bit of the frame is in exactly one field, and no field has a bit outside the frame. Each stated field is there as stated.
4. A bit is called constant only if it never changed.
5. Two bits are marked as a copy or an inverse only if they were so in every frame.
6. A frame is reported only for breaking a pattern that had always held, and every frame that breaks one of the layout's patterns is reported.
7. A frame of the wrong size is refused, and changes nothing. So it isn't a break.
8. A bit is said to toggle only if it flipped between every two neighboring frames with no break between them. Every bit that did is watched, by its own pattern or by its counter's step.
9. A stated field's misses are exact, and a monitor starts with its rule exactly if there were none.
10. Every accepted frame counts toward the guesses except a repeat, which equals the last accepted frame in every byte with no break between them. So repeats don't change where a field begins or ends, its byte order, or what kind of field it is.
11. A bit that differs in just one frame, repeats aside, is never part of a guessed number, except a counter that has a step. It's a flag, and isn't constant.

## Other rules
Guesses:
- A bit that differs only across a break is proposed as a flag.
- Neighboring bits that show no carry are separate flags if they change in few of the steps that aren't repeats, even if they often change together.
- A guessed value whose top bits only ever flip together, and the same way, is signed. Top bits that flip opposite ways, as from 0x7ff to 0x800, are those of an unsigned value, unless the upper one is a sign flag as README.md describes.
- Bytes that show no order take that of a neighbor that does, or of a stated field.
- A guessed counter's step wraps at its width and is given with a sign, so a byte that gains 201 has a step of -55.
- A guessed counter that sometimes holds while other bits change is uneven unless the tallies settle its step, which in a long stream means a step of 1 or -1.

Stated fields:
- A list of stated fields is refused for its first faulty field. Of two that overlap, that's the later one.
- A stated field within one byte may be given a byte order, but the layout shows none.
- A checksum's range may take in other stated fields. A range of one byte prints as `bytes 2-2`.

Listing and printing:
- Fields are listed in the order of their lowest-numbered bits.
- Patterns are listed and reported once each: the constants, the mirrors, the guessed counters, the toggling bits, lowest first, and then the stated rules, in the order of the layout's fields.
- A printed layout has the table, the mirrors, and then a line for each toggling pattern. It leaves out the mirrors within one field, such as its sign bits, which are still in `mirrors` and are still checked.

Watching:
- A monitor's first frame is taken to follow a break. After that, a counter or a toggling bit is compared with the last frame accepted, even if that one was reported. A profile compares a stated counter in the same way, even with a frame that was a miss.
- A pattern stays in force after a frame has broken it, until the caller forgets it. Forgetting isn't a break, and never adds another pattern.
- Bits that mirror one another are only checked against the lowest-numbered of them. So a fault in that one breaks all their patterns, and two bits whose mirrors are forgotten aren't checked against each other.
- A pattern such as `step by 5 or 0` lets its counter hold in any frame, even if it had only held in repeats.
