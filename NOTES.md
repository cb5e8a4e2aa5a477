# Notes

## Rules that must always hold

1. Every fault comes with switch positions and a path from the battery that reproduce it. The path
   is unbroken with the switches and relays as printed, and its `Switches:` given to `--only` shows
   the fault again.
2. A wire is judged by the paths that count, in every round of every try, short or no short.
   README.md says which those are. If one reaches the wire without crossing a fuse that's rated no
   higher, the wire is never called protected. Only then is it called UNPROTECTED or counted as left
   out, unless it's in a large tangle of ground loops with fuses in it.
3. Every position of each switch, every pair of those and every named combination is tested, and a
   combination that wasn't tested is never called sound.
4. If any round of a try has a short, I'm told. If the try settles, I'm told of every wire that it
   then overloads, every accessory that it powers by mistake, and every lamp that should be on and
   gets half of the voltage or less. Each of these fails the check.
5. A line of my plan that can't be understood stops the check, and is never skipped.
6. A relay moves only as its coil's voltage says, and a plan with a try that doesn't settle never
   passes.
7. Marking a wire never changes what's reported about a wire that I haven't marked, and the summary
   counts every fault that a mark leaves out.

## Other rules

- Chatter is reported after the shorts, in the first of the repeating rounds that pulls the relay in.
- The tries from cold come first. The others are in the order that their first combinations were
  tested, and then their second ones.
- `--only` prints its steps as far as the one that it judges, and lists what's on only if that one
  settles. A `then` that begins a step is a combination's name.
- The earlier steps of `--only` just set the relays, and don't count toward a wire's protection. So
  `--only 'a then b'` can count a wire as protected that `--only a` reports.
- A relay can't be set in `combination` or `--only`, even to `off`. Its name has to be allowed for
  both a new load and a new switch.
- A fault or a load that doesn't work lists the relays that are on in its round, if any are.
- The summary counts a combination as having a short, or chatter, if any try that ends in it does,
  so one may count as both.
- An `operate` line with a relay after its `when` is met only by a settled try.
- A fault that shows in many tries is reported once: a short once for each path, an overload where
  the current is highest, and chatter, an unprotected wire or a load that doesn't work in the first
  try that shows it.
- A wrongly powered load is reported again whenever none of its reported paths carries current. A
  second feed that's only ever live alongside a reported one shows when that one is mended.
- A try gives at most one short, which is one with no fuse if there is one. Mending it may uncover
  another.
- A wire or a fuse may carry exactly its rating. Currents are rounded up to a hundredth of an amp.
- Each part of a loop is judged as if it carried all that goes through the loop.
- A load that doesn't work is listed apart from the faults, with no path.
- An unprotected wire is shown with the shortest path to it if that one counts, and otherwise with
  another that does. Where a tangle can't be settled, it's shown with the shortest, in the same words.
- The search of a tangle is limited by its steps and not by time, so every run gives the same answer.
- Unreached wires, `operate` lines that no tested combination meets, and terminals with only one
  part on them are listed, but don't change the exit code. `--only` leaves those lists out.
- `--only` can be given just once.
- A plan is refused if nothing is connected to `battery` or to `ground`, or a part has both ends on
  one terminal.
- Lines end with LF or CR LF. Any other line break in the middle of a line is refused, even in a
  comment, since it could hide the line after it.
- Outside a comment, control characters are refused, and so are the few letters and accents that
  Unicode says aren't drawn, such as U+3164. A byte-order mark may begin the file.
