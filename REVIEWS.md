# Reviews

Bugs 1 to 3 below have since been fixed, and so have the charging voltage and the headlamps in series.
An overloaded factory wire stays a fault.

## 2027-01-09, at c165b84

I found two bugs, both small. I saw no panic, and no fault that was missed in a try that's run.

### What I tried

- About 17,000 random plans with relays, loops, factory marks and the smallest and largest values,
  against a model of my own in exact fractions. They agreed on shorts, chatter, wrongly powered and
  dark loads, and overloads outside loops. They differed in 119 plans, only by too many unprotected
  wires, and only in plans with a short (bug 1). In the rest, the marks changed no other fault, and
  each fault's `Switches:` given to `--only` printed it again.
- About 9,400 denser plans, of up to 40 terminals, looking for a panic.
- The saloon cut short at every byte, doubled, reversed, in capitals, with CR LF or a BOM, in UTF-16,
  through a link, and its report piped back in. Also a folder and an empty file.
- `factory` in the wrong places and as a name, odd numbers, and names such as `then` and `-x`.
- Plans of 60 switches and 1,500 lines with missing grounds: 5 s, or 17 s with 40 relays.

### Bugs

**1. Next to a short, a properly fused wire is called UNPROTECTED, by a path that turns away from
ground.**

    battery 12V
    switch fan off on
    fuse F1 35A battery box
    accessory clock 1W box stud
    wire black 35A stud ground
    fuse F2 8A battery dash
    wire green 8A dash fan-switch
    contact fan=on fan-switch stud
    operate clock

The right answer is one fault, the short, with 2 of 2 wires protected. The green wire is behind its
8 A fuse. The only other way to it passes the clock, comes to `stud`, which is joined to ground, and
then turns away from ground. NOTES.md says that such a path "only goes toward ground".

The program finds 2 faults and protects 1 of 2 wires. After the short, it prints:

    UNPROTECTED: green wire from dash to fan-switch (line 7)
      It's rated 8 A. The smallest fuse on this path is F1, 35 A.
      Switches: fan=on
      Path from the battery:
        fuse F1          35 A  to box         line 3
        accessory clock   1 W  to stud        line 4
        contact fan=on         to fan-switch  line 8
        green wire        8 A  to dash        line 7

If the green wire is marked `factory`, it's wrongly counted as left out. With `ground` for `stud` on
the contact's line, the answer is right. The plan fails either way, so the harm is being sent to
change a fuse that's fine. A comment in src/model.tests allows too many faults around a short, but
NOTES.md doesn't.

**2. A blank Braille character (U+2800) makes a different name that looks the same.**

    printf 'battery 12V\nfuse F1 8A battery box\nlamp tail 5W box ground\noperate tail
    wire red 8A battery\342\240\200 ground\n' | tmp/main -

The right answer is to refuse line 5 and exit with 2, since NOTES.md says that any character that
can't be seen is refused. The program prints "Found no faults" and exits with 0, though the line
reads as a dead short. It does list the wire as not tested, and `battery` as a loose end. This is
unlikely, unless the text was pasted from a page that uses the character as a spacer.

### For the owner to decide

Each of these follows the rules as they're written, and I saw it happen.

- **A factory mark also hides a missing fuse that's your own doing.** A marked 8 A wire is behind an
  8 A fuse. Add a second feed to it through a 35 A fuse and a 35 A wire, and the plan still exits
  with 0. The only signs are in the summary's counts. Should the report name the wires left out?
- **An overloaded factory wire still fails the check,** though the ticket says that such a wire gets
  no fault of its own. It's the open question in NOTES.md. I'd keep it, given the case above.
- **A circuit that needs three switches passes untried.** A 20 A fan on a 2 A wire, behind the
  ignition, a fan switch and a thermostat, is listed as NOT TESTED and exits with 0. Two 10 A motors
  on one 15 A wire, each behind the ignition and its own switch, exit with 0 and aren't listed. The
  report only counts the untested combination. Should an unmet `operate` line fail the check, and
  should each pair also be tried with the ignition on?
- **A short that needs three steps passes.** If `a` latches a relay only while `b` is off, and the
  relay shorts only with `a` off and `b` on, the plan exits with 0. The report says "Every
  combination of the switches was tested", and then warns of other orders. `--only` finds it, but a
  plan can't name an order to be tried every time.
- **Two fuses side by side count as one.** An 8 A wire behind two parallel 8 A fuses is called
  protected, though together they'd pass up to 16 A.

## 2027-01-09, second review, at 6548a1c

I found one new bug, which is small and unlikely. The code hasn't changed since the review above, so
its two bugs stand. I saw no panic, and no fault that was missed in a try that's run.

### What I tried

- 40,000 random plans against an exact model of my own, which checks what that review's didn't: the
  amps in loops, fuses in the ground wiring, which try each fault is printed with, the "smallest
  fuse", the three lists that don't fail the check, and every count in the summary. Each plan also
  had two runs of `--only`, of up to six steps. Apart from a millionth of an amp of rounding, the
  only differences were in unprotected wires, and none was missed. About 300 plans with a short
  differed, as bug 1 above would make them, and 11 without one (bug 3).
- Every Unicode format, space and control character outside ASCII, in a name.
- A plan from a slow pipe, one replaced during the run, two plans in one file, a looped link, a file
  name that isn't UTF-8, closed input and output, and badly formed `--only` arguments.
- 60 switches with 20 wire ratings, with 60 latches or with shared bad grounds, and ten 12-position
  switches with relays: 3 s or less each. Seven rings of relays, built to repeat only after a million
  rounds, took 18 s and 1 GB. No car has those.

### Bugs

**3. With no short, a fused wire in a loop of ground wiring is called UNPROTECTED, by a path that
turns away from ground.**

    battery 12V
    fuse F1 35A battery box
    lamp tail 5W box holder
    wire black 35A holder stud
    wire strap 35A stud ground
    fuse F2 8A holder radio-case
    wire green 8A radio-case stud
    operate tail
    wire spare 35A holder ground

The right answer is no faults, 4 of 4 wires protected, and exit code 0. The only path that goes along
the green wire toward ground crosses the 8 A fuse first. NOTES.md says that once a path is in wiring
that's joined to ground, "it only goes toward ground".

The program protects 3 of 4 wires, exits with 1, and prints:

    UNPROTECTED: green wire from radio-case to stud (line 7)
      It's rated 8 A. The smallest fuse on this path is F1, 35 A.
      Switches: all at rest
      Path from the battery:
        fuse F1     35 A  to box         line 2
        lamp tail    5 W  to holder      line 3
        black wire  35 A  to stud        line 4
        green wire   8 A  to radio-case  line 7

From `radio-case`, that path can only get to ground by going back to `holder`, which it has already
passed. Without the last line the plan passes, so adding a spare ground wire is what fails it. If the
green wire is marked `factory`, it's wrongly counted as left out. Few cars have a fuse in their
ground wiring, and the mistake is on the safe side. README.md says that the random tests skip such
cars, but it gives the short as the one known case of a fault too many.

**More on bug 2.** It isn't only U+2800. U+FFFC, which a pasted picture can leave in text, is
accepted too, and so are U+FFF9 to U+FFFB, U+303F and U+1D159. With `\357\277\274` (U+FFFC) in place
of `\342\240\200` in that example, the program again exits with 0, where it should refuse line 5.

### For the owner to decide

Each of these follows the rules as they're written, and I saw it happen.

- **Giving the charging voltage hides an overload.** Two 55 W lamps on an 8 A wire are OVERLOADED at
  9.17 A with `battery 12V`, but pass with `13.8V` or `14.4V`. Watts are taken to be at the plan's
  voltage, so the current falls, while a real 12 V lamp draws more. README.md doesn't warn of it.
  Should it say to give the voltage that's marked on the lamps?
- **Two headlamps that are wired in series pass.** Each gets exactly half of the voltage, which
  counts as working, so the plan exits with 0. Should a lamp need more than half? Also, one that gets
  5.97 V is listed under "less than half" as getting "6 V of 12 V".
- **A latch that never lets go passes,** if its `operate` line is just `when latch=on`, as README.md
  suggests. A demister whose relay holds itself in from the live fuse stays on with the key off, and
  the plan exits with 0. `when ignition=on latch=on` finds it. Should README.md suggest that form?
- **A remark without `#` on a `switch` line becomes positions.** `switch fan off on // under the dash`
  is accepted as a switch of six positions. The only sign was the count of combinations.
