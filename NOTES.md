# Notes

## Open questions about the spec

- **Does a path go on through a lamp?** It does here. So a lamp's ground wire needs a small enough
  fuse ahead of the lamp, and a warning lamp that bridges a fuse leaves the wires behind it
  unprotected. The lamp would limit the current, so this errs toward reporting too much.
- **How do wires in parallel share a current?** A plan has no lengths, so each part of a loop is
  judged as if it carried all that goes through the loop. That errs toward reporting too much, too.
- **When is a lamp lit?** At a tenth of the battery's voltage, where a filament starts to glow. So
  an indicator's warning lamp may ground through the other side's bulbs without a fault.
- **Is a lamp that stays dark a fault?** Every fault has to have a continuous path, and such a lamp
  may have none. So it's listed apart from the faults, with its switch positions, and still fails
  the check.
- **Should a loose end or an unreached wire fail the check?** They're only listed here, since a car
  may have spare wires. But a misspelled terminal can then hide a short in a plan that exits with 0.
- **Should every short in a combination be reported?** One is, here. So a short that's always there
  can hide one that needs a switch, until it's mended. The check fails either way.

## Rules that must always hold

1. Every fault comes with switch positions and an unbroken path from the battery that reproduce it.
2. A wire is only called protected if every tested path from the battery to it crosses a fuse that's
   rated no higher than the wire.
3. A combination that wasn't tested is never called sound.
4. Every position of each switch, every pair of those and every named combination is tested.
5. If a tested combination has a short, I'm told. If it has none, I'm told of every wire that it
   overloads and every accessory that it powers by mistake.
6. A line of my plan that can't be understood stops the check, and is never skipped.

## Other rules

- A fault that shows in many combinations is reported once: a short once for each path, an overload
  where the current is highest, and an unprotected wire or a load that doesn't work in the first
  combination that shows it.
- A wrongly powered load is reported again whenever none of its reported paths carries current. A
  second feed that's only ever live alongside a reported one shows when that one is mended.
- A combination gives at most one short, which is one with no fuse if there is one. Mending it may
  uncover another. Its loads and currents aren't checked, and the summary counts such combinations.
- Fuses are taken to hold, so one that's overloaded doesn't hide what's behind it.
- A wire or a fuse may carry exactly its rating. Currents are rounded up to a hundredth of an amp.
- A load that should be on works if it gets at least half of the battery's voltage.
- A path ends at ground, and once it's in wiring that's joined to ground it only goes toward ground.
- A wire that no tested path reaches is listed as not tested, and isn't counted as protected.
- Unreached wires, `operate` lines that no tested combination meets, and terminals with only one
  part on them are listed, but don't change the exit code. `--only` leaves those lists out.
- `--only` can be given just once.
- The battery is from 1 to 100 V, and ratings and loads are from 0.01 to 10,000, with at most two
  decimals. The arithmetic needs some range, and no car is outside this one.
- A plan is refused if nothing is connected to `battery` or to `ground`, or a part has both ends on
  one terminal.
- Lines end with LF or CR LF. Any other line break in the middle of a line is refused, even in a
  comment, since it could hide the line after it.
- Outside a comment, a no-break space or any other character that can't be seen is refused, since it
  would make a different name that looks the same.
