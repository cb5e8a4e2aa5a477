# Reviews

## 2027-01-09, at c165b84

I found two bugs, both small. I saw no panic, and no fault that was missed in a try that's run.

### What I tried

- About 17,000 random plans with relays, loops, factory marks and the smallest and largest values,
  against a model of my own in exact fractions. They agreed on shorts, chatter, wrongly powered and
  dark loads, and overloads outside loops. They differed in 119 plans, only by too many unprotected
  wires, and only in plans with a short (bug 1). In the rest, the marks changed no other fault, and
  each fault's `Switches:` given to `--only` printed it again.
- About 9,400 denser plans, of up to 40 terminals, looking for a panic.
- The saloon cut short at every byte, doubled, reversed, in capitals, with CR LF or a BOM, in UTF-16,
  through a link, and its report piped back in. Also a folder and an empty file.
- `factory` in the wrong places and as a name, odd numbers, and names such as `then` and `-x`.
- Plans of 60 switches and 1,500 lines with missing grounds: 5 s, or 17 s with 40 relays.

### Bugs

**1. Next to a short, a properly fused wire is called UNPROTECTED, by a path that turns away from
ground.**

    battery 12V
    switch fan off on
    fuse F1 35A battery box
    accessory clock 1W box stud
    wire black 35A stud ground
    fuse F2 8A battery dash
    wire green 8A dash fan-switch
    contact fan=on fan-switch stud
    operate clock

The right answer is one fault, the short, with 2 of 2 wires protected. The green wire is behind its
8 A fuse. The only other way to it passes the clock, comes to `stud`, which is joined to ground, and
then turns away from ground. NOTES.md says that such a path "only goes toward ground".

The program finds 2 faults and protects 1 of 2 wires. After the short, it prints:

    UNPROTECTED: green wire from dash to fan-switch (line 7)
      It's rated 8 A. The smallest fuse on this path is F1, 35 A.
      Switches: fan=on
      Path from the battery:
        fuse F1          35 A  to box         line 3
        accessory clock   1 W  to stud        line 4
        contact fan=on         to fan-switch  line 8
        green wire        8 A  to dash        line 7

If the green wire is marked `factory`, it's wrongly counted as left out. With `ground` for `stud` on
the contact's line, the answer is right. The plan fails either way, so the harm is being sent to
change a fuse that's fine. A comment in src/model.tests allows too many faults around a short, but
NOTES.md doesn't.

**2. A blank Braille character (U+2800) makes a different name that looks the same.**

    printf 'battery 12V\nfuse F1 8A battery box\nlamp tail 5W box ground\noperate tail
    wire red 8A battery\342\240\200 ground\n' | tmp/main -

The right answer is to refuse line 5 and exit with 2, since NOTES.md says that any character that
can't be seen is refused. The program prints "Found no faults" and exits with 0, though the line
reads as a dead short. It does list the wire as not tested, and `battery` as a loose end. This is
unlikely, unless the text was pasted from a page that uses the character as a spacer.

### For the owner to decide

Each of these follows the rules as they're written, and I saw it happen.

- **A factory mark also hides a missing fuse that's your own doing.** A marked 8 A wire is behind an
  8 A fuse. Add a second feed to it through a 35 A fuse and a 35 A wire, and the plan still exits
  with 0. The only signs are in the summary's counts. Should the report name the wires left out?
- **An overloaded factory wire still fails the check,** though the ticket says that such a wire gets
  no fault of its own. It's the open question in NOTES.md. I'd keep it, given the case above.
- **A circuit that needs three switches passes untried.** A 20 A fan on a 2 A wire, behind the
  ignition, a fan switch and a thermostat, is listed as NOT TESTED and exits with 0. Two 10 A motors
  on one 15 A wire, each behind the ignition and its own switch, exit with 0 and aren't listed. The
  report only counts the untested combination. Should an unmet `operate` line fail the check, and
  should each pair also be tried with the ignition on?
- **A short that needs three steps passes.** If `a` latches a relay only while `b` is off, and the
  relay shorts only with `a` off and `b` on, the plan exits with 0. The report says "Every
  combination of the switches was tested", and then warns of other orders. `--only` finds it, but a
  plan can't name an order to be tried every time.
- **Two fuses side by side count as one.** An 8 A wire behind two parallel 8 A fuses is called
  protected, though together they'd pass up to 16 A.
