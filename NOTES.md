# Notes

## Open questions about the spec
- **Is a bit constant if it differs only across a break?** We say no. It has no flips, but it did change, so it's proposed as a flag.
- **Does a pattern still count once a frame has broken it?** We say yes, so that a second fault isn't hidden by the first. The caller can tell the monitor to forget it.

## Rules that must always hold
1. Every bit's set count and flip count is exact.
2. No flip is counted across a declared break.
3. Every bit of the frame is in exactly one proposed field.
4. A bit is called constant only if it never changed.
5. Two bits are marked as a copy or an inverse only if they were so in every frame.
6. A frame is reported only for breaking a pattern that had always held, and every frame that breaks one of the layout's patterns is reported.
7. A frame of the wrong size is refused, and changes nothing.
