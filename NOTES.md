# Notes

## Open questions about the spec

- **Does a path go on through a lamp?** It does here. So a lamp's ground wire needs a small enough
  fuse ahead of the lamp, and a warning lamp that bridges a fuse leaves the wires behind it
  unprotected. The lamp would limit the current, so this errs toward reporting too much.
- **How do wires in parallel share a current?** A plan has no lengths, so each part of a loop is
  judged as if it carried all that goes through the loop. That errs toward reporting too much, too.
- **When is a lamp lit?** At a tenth of the battery's voltage, where a filament starts to glow. So
  an indicator's warning lamp may ground through the other side's bulbs without a fault.
- **Is a lamp that stays dark a fault?** Every fault has to have a continuous path, and such a lamp
  may have none. So it's listed apart from the faults, with its switch positions, and still fails
  the check.

## Rules that must always hold

1. Every fault comes with switch positions and an unbroken path from the battery that reproduce it.
2. A wire is only called protected if every tested path from the battery to it crosses a fuse that's
   rated no higher than the wire.
3. A combination that wasn't tested is never called sound.
4. Every position of each switch, every pair of those and every named combination is tested.
5. No short, overloaded wire or wrongly powered accessory in a tested combination goes unreported.
6. A line of my plan that can't be understood stops the check, and is never skipped.
