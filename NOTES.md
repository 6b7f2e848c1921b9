# Notes

## Open questions about the spec
None.

## Rules that must always hold
1. Every bit's set count and flip count is exact.
2. No flip is counted across a declared break.
3. Every bit of the frame is in exactly one field, stated or guessed, and no field has a bit outside the frame.
4. A bit is called constant only if it never changed.
5. Two bits are marked as a copy or an inverse only if they were so in every frame.
6. A frame is reported only for breaking a pattern that had always held, and every frame that breaks one of the layout's patterns is reported.
7. A frame of the wrong size is refused, and changes nothing.
8. A bit is said to toggle only if it flipped between every two neighboring frames with no break between them.
9. Every bit that toggled is watched, by its own pattern or by its counter's step.
10. No frame is reported for failing to flip a bit across a break.
11. A stated field's misses are exact, and a monitor starts with its rule exactly if there were none.
12. Each stated field is in the layout as stated.
13. Repeats don't change where a field begins or ends, its byte order, or what kind of field it is. A repeat is an accepted frame that equals the last accepted frame in every byte, with no break between them.
14. The count of repeats is exact.
15. In a stream with no repeats, every frame counts toward the guesses.
16. A bit that differs in just one frame, repeats aside, is never part of a guessed number, except a counter that has a step. It's a flag, and isn't constant.

## Other rules
- A bit that differs only across a break isn't constant. It's proposed as a flag.
- A pattern stays in force after a frame has broken it, until the caller forgets it.
- The monitor checks constants, mirrors, steps, bits that toggle and stated rules. It doesn't check the step of a guessed counter that starts over early, or that steps by 5 and sometimes holds while other bits change.
- Forgetting a pattern never adds another, so two bits whose mirrors are forgotten aren't checked against each other.
- A guessed value whose top bits only ever flip together, and the same way, is signed. So an unsigned 3839 with a few dropouts to 0 is read as -257. Top bits that flip opposite ways, as from 0x7ff to 0x800, are those of an unsigned value, unless the upper one is a sign flag as README.md describes.
- Bytes that show no order take that of a neighbor that does, or of a stated field.
- Fields are listed in the order of their lowest-numbered bits.
- Constant bits aren't listed as mirrors of one another.
- When several bits mirror one another, each names the lowest-numbered as its source. So a fault in that one breaks all their patterns.
- A printed layout leaves out the mirrors within one field, such as its sign bits. They're still in `mirrors`, and the monitor checks them.
- A printed layout gives each toggling pattern a line, such as `bit 8 toggles`, after the mirrors.
- A refused frame isn't a break: the next frame is compared with the last one that was accepted.
- Forgetting a pattern isn't a break either, so the next frame's counters and toggling bits are still checked.
- Patterns are listed and reported once each: the constants, the mirrors, the guessed counters, the toggling bits, lowest first, and then the stated rules, in the order of the layout's fields.
- A monitor's first frame is taken to follow a break. After that, a counter or a toggling bit is compared with the last frame accepted, even if that one was reported.
- A guessed counter's step wraps at its width and is given with a sign, so a byte that gains 201 has a step of -55.
- A guessed counter that sometimes holds while other bits change is uneven unless the tallies settle its step, which in a long stream means a step of 1 or -1.
- A guessed counter that only held in repeats has the kind `counter, step 5`, say, but its pattern is `step by 5 or 0`. That lets it hold in any frame, and not just in a repeat.
- No bit flips in a repeat, so after even one, no bit is said to toggle.
- Misses and patterns are facts about every frame. So a repeat is a miss for every stated counter, and for a stated checksum if the frame that it repeats was one.
- A repeat is among a profile's frames, steps and set counts.
- Neighboring bits that show no carry are separate flags if they change in few of the steps that aren't repeats, even if they often change together. Where little else changes, they may be taken for a value or for noise.
- A stated field is a value, which has no rule, a counter or a checksum. A frame that breaks its rule is a miss, and is tallied like any other.
- A stated counter must be below its modulus. Unless the frame is the first or follows a break, it must also be the last accepted frame's plus the step, modulo the modulus, even if that frame was a miss.
- No constant or mirror is a pattern if it names a bit of a stated field, and no other pattern takes its place. The mirror is still listed.
- A bit that toggles in a stated field gets its pattern, unless it's in a stated counter with no misses.
- A list of stated fields is refused for its first faulty field. Of two that overlap, that's the later one.
- A stated field within one byte needs no byte order. If it's given one, that's accepted, and the layout shows none.
- A checksum's range includes its last byte, and may take in other stated fields. A range of one byte prints as `bytes 2-2`.
