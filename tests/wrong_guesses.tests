// Wrong guesses that README.md warns of, and what stating a field does for them. Those at the edge
// of a rule for misleading captures are tested with that rule, in misleading/.
import ../layout { Layout }
import ../stated { StatedField }
import ./helpers/fields { value }
import ./helpers/layouts { kinds, layout_of, profile_runs, reports, stated_layout }
import ./helpers/signals { le }
import ./helpers/streams { Run }

test "a signed value that only rose is a counter with no sign, unless it's stated" {
  frames: Run = List.filled_by(3000, n => le(-100 + n / 10))
  guessed = layout_of(frames)
  expect kinds(guessed) == ["0-15: counter, step 1"]
  expect guessed.fields[0].read([251, 255]) == 65_531

  signed = StatedField { ..value(0, 16, :little_endian), kind: :value(:signed) }
  expect stated_layout([signed], frames).fields[0].read([251, 255]) == -5
}

test "a flag that's joined to a counter stops its step from being watched, unless it's stated" {
  frames: Run = List.filled_by(3000, n => [u8.wrap(n), u8(n / 512 % 2)])
  jump: Run = [[1, 0], [100, 0]]
  guessed = layout_of(frames)
  expect kinds(guessed)[0] == "0-8: counter, uneven"
  expect reports(guessed, jump) == [[], []]

  corrected = stated_layout([value(8, 1)], frames)
  expect kinds(corrected)[0] == "0-7: counter, step 1"
  expect reports(corrected, jump) == [[], ["bits 0-7 step by 1"]]
}

test "a counter's top bits are flags if they only change across breaks" {
  days: List<Run> = List.filled_by(4, day => List.filled_by(256, n => le(1024 * day + n)))
  expect kinds(Layout.propose(profile_runs(2, days)))
    == ["0-7: counter, step 1", "8-9: constant 0x0", "10: flag", "11: flag", "12-15: constant 0x0"]
}
