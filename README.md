# Old Car Wiring Check

`wirecheck` finds mistakes in a classic car's wiring before you fit it. You list the wires, fuses,
switches and lamps in a text file, called a plan, and it tries the switches for you.

This plan, examples/cooling-fan.plan, adds a fan. Its green wire is too thin for its fuse:

    battery 12V
    switch fan off on

    fuse     F1      15A  battery  box
    contact  fan=on       box      dash
    wire     green    8A  dash     fan+
    motor    fan     60W  fan+     ground

    operate fan when fan=on

From this folder, build the program once, and then check the plan:

    stet build -o tmp/wirecheck
    tmp/wirecheck examples/cooling-fan.plan

The whole report is:

    UNPROTECTED: green wire from dash to fan+ (line 6)
      It's rated 8 A. The smallest fuse on this path is F1, 15 A.
      Switches: fan=on
      Path from the battery:
        fuse F1         15 A  to box   line 4
        contact fan=on        to dash  line 5
        green wire       8 A  to fan+  line 6

    Found 1 fault in 2 tested combinations.
    Wires protected on every tested path: 0 of 1.
    Every combination of the switches was tested.

If the green wire chafed, it could burn before the fuse blew. Change `15A` to `8A`, and the plan
passes.

## Checking a plan

The check tries every switch at rest, each switch moved alone, each pair, and any combinations that
you name. The ignition counts as one switch of a pair, so **name the combinations that you drive
with**, such as ignition, headlamps, wipers and fan. The report ends with how many combinations
weren't tested. Read the [limits](#limits) before you rely on a pass.

It reports shorts, overloaded wires and fuses, accessories that are powered by mistake, relays that
chatter, and wires that no fuse protects. Each fault comes with the switch positions and the path
that reproduce it. For example, examples/two-fuse-saloon.plan is a whole car, and one of its faults
is:

    POWERED BY MISTAKE: lamp left-stop from stops to left-holder (line 39)
      It gets 1.9 V of 12 V, by a back path through lamp left-tail and lamp right-stop.
      Switches: lights=side (the others at rest)
      Path from the battery:
        brown wire                35 A  to A1           line 14
        contact lights=side,head        to side-switch  line 33
        red wire                   8 A  to tails        line 34
        lamp left-tail             5 W  to left-holder  line 35
        lamp left-stop            21 W  to stops        line 39
        lamp right-stop           21 W  to ground       line 40

To test just one combination, and also see what's on in it, use `--only`. It takes a combination's
name, or whatever follows `Switches:` in a report:

    tmp/wirecheck examples/two-fuse-saloon.plan --only 'ignition=on brake=on'
    tmp/wirecheck examples/fog-lamp.plan --only foggy-night

The exit code is 0 if nothing was found in the tested combinations, 1 if there's a fault or a load
that doesn't work, 2 if the plan or the command can't be read, and 3 if the report couldn't be
written.

## Writing a plan

A plan is a text file with one thing on each line, in any order. A `#` that begins a line or follows
a space starts a comment. Names have no spaces and no `#`, and case doesn't matter. Each part joins
two *terminals*, which you name as you like. Two are built in: `battery` is the live post, and
`ground` is the body and the other post, whether the car is positive or negative ground.

Outside a comment, the only characters allowed beyond ASCII are letters, accents and digits, of any
script (Unicode's categories L, M and N). Any other is refused with its line and its U+ number, since
a pasted blank could make two names that look the same.

| Line | Meaning |
|-|-|
| `battery 12V` | The voltage that's marked on the lamps: 6, 12 or 24. |
| `switch lights off side head` | A switch and its positions. It rests in the first. |
| `contact lights=side,head box dash` | A contact that joins `box` to `dash` in those positions. |
| `wire red/white 8A dash tails` | A wire's color, its rating and its two terminals. |
| `wire brown 35A battery A1 factory` | The same, for a wire that you've [marked as the factory's](#factory-wires). |
| `fuse F1 8A battery box` | A fuse's name, its continuous rating and its terminals. |
| `lamp tail 5W tails ground` | A load, in watts or amps. `motor` and `accessory` work the same way. |
| `relay main 0.15A key ground` | A relay's name, and its coil's draw and terminals. |
| `operate tail when lights=side,head` | These loads should be on when all of these conditions hold, and off unless another such line applies. With no `when`, they're always on. |
| `combination night lights=head` | Another combination to test. Switches that it leaves out are at rest. |

Any other voltage is refused. Don't give the charging voltage, such as 13.8 V: a load's watts are
taken to be at the plan's voltage, so a higher one would hide an overload.

A lamp that should be on has to get more than half of the voltage, so two alike in series don't work.
A motor, an accessory or a coil works at exactly half, as twin fans in series do.

## Which paths count for a fuse

A wire is protected if every path that reaches it from the battery crosses a fuse that's rated no
higher. A path goes on through loads, and ends at ground. *Ground wiring* is whatever wires, fuses
and closed contacts join to ground without passing through `battery`. Once a path has passed a load
and come to ground wiring, its further steps count only if it can go on to ground with no more
loads, and without returning to a terminal that it has passed. That's so with or without a short.

So a lamp's ground wire needs a small enough fuse ahead of the lamp, and a warning lamp that bridges
a fuse leaves the wires behind it unprotected.

## Factory wires

The factory left many wires without a small enough fuse. If you won't be changing one, end its line
with the word `factory`, after its two terminals:

    wire brown 35A battery A1 factory

It then gets no UNPROTECTED fault, so that it doesn't bury the faults in your own work. Such faults
aren't counted as found and don't change the exit code. The summary counts each of them once, with
`--only` too:

    Found no faults in 2 tested combinations.
    Faults left out for factory wires: 2.
    Wires protected on every tested path: 0 of 2.

The mark covers only the wire on that line, and doesn't make it count as protected. The wire still
carries current, shows in the paths of other faults, and is listed if no tested path reaches it.
**An overloaded factory wire is still a fault**, since it may be your fan that overloads it. Only a
wire can be marked, and a terminal may still be named `factory`.

## Relays

This is examples/fan-relay.plan, in which a thermostat works a fan through a relay:

    battery 12V
    switch ignition   off on
    switch thermostat cold hot

    fuse     F1          15A  battery  box
    contact  ignition=on      box      key
    wire     white     17.5A  key      dash
    contact  thermostat=hot   dash     stat
    relay    fan-relay 0.15A  stat     ground
    contact  fan-relay=on     box      out
    wire     green     17.5A  out      fan+
    motor    fan         90W  fan+     ground

    operate fan-relay fan when ignition=on thermostat=hot

The coil is a load like any other, so it needs an `operate` line. The relay is also `off` or `on`,
and `contact` lines and `when` conditions name it like a switch. A latch that you want is written
`when ignition=on latch=on`, so that it's reported if it stays in with the key off. Only its coil
moves a relay, so it adds no combinations.

A *try* sets the switches and goes in rounds, after each of which all relays move together. One
that's off pulls in at half of the battery's voltage, and one that's on drops out below a tenth.
Shorts and fuses are judged in every round, and a short ends the try. Loads and currents are judged
once no relay moves. If the relays come back to an earlier round's states instead, each that keeps
moving CHATTERS.

Each tested combination is tried from cold, with all relays off. Each that settles is then followed
by every tested combination that differs from it in one switch, with the relays as it left them. So
if you add `lamp fan-on 2W out stat` to the plan above, the relay holds itself in through that lamp,
and the fan is reported with:

    Switches: ignition=on thermostat=hot then ignition=on (the others at rest)
    Relays on: fan-relay

To try a longer order of switching, give `--only` any number of combinations or names, joined by
`then`. It starts from cold and judges only the last, or else the first that shorts or chatters.

## Limits

A plan can pass and still have a fault, in these ways:

- **A circuit that needs three switches isn't tried unless you name it** on a `combination` line. The
  report counts the untested combinations, but the check can still exit with 0.
- **Orders of switching with more than two steps aren't tried** unless you give them to `--only`. If
  the plan has a relay, the report ends with a warning of that.
- **With only `when latch=on`, a latch that never lets go passes.** Write
  `when ignition=on latch=on` instead.
- **Two fuses side by side count as one,** though together they pass more. An 8 A wire behind two
  8 A fuses in parallel is called protected.
- **A factory mark also hides a missing fuse on a feed that you add to that wire.** The only sign is
  in the summary's counts.
- **A remark without `#` on a `switch` line becomes more positions.** So
  `switch fan off on // under the dash` has six.
- **Letters of different scripts can look alike.** `battery` with a Cyrillic `а` is another terminal,
  so read the report's LOOSE ENDS.
- **Loads are fixed resistances, and wires have none.** So the check knows nothing of a motor's
  starting current, voltage drop, diodes or the dynamo.

It has these other limits:

- **In a large tangle of ground loops with fuses in it, a properly fused wire may be called
  UNPROTECTED,** or counted as left out, if the tangle can't be settled quickly. In trials, square
  meshes of 25 terminals always were, and some of 36 weren't. This never makes a wire count as
  protected.
- **Fuses are taken to hold,** so one that's overloaded doesn't hide what's behind it.
- **Ratings and loads are from 0.01 to 10,000,** with at most two decimals.
- **A very large plan takes a few seconds.** That's so of one with 60 switches and 780 wires, which
  is 7,201 combinations, and of one with 60 switches that each work a fan through a relay.

## What's proved, and what isn't

Something that's *proved* has been checked by computer for every possible plan. Something that's only
*tested* has been tried on many plans, and could still be wrong on yours.

For each try of the switches that the check makes, it's proved that you're told if there's a short,
and that no wire is called protected if a path that counts reaches it without a small enough fuse.
If there's no short and the relays come to rest, it's also proved that no overload or wrongly powered
load is missed, provided that the program has the volts and amps right for every wire and load.
Those figures aren't proved, and it's only tested that your plan is read correctly and the report is
printed correctly. Nothing is known about positions or orders of switching that weren't tried, or
about whether the plan matches your car. The rest of this section gives the details.

These are proved of every run that gets as far as a report. They go by the voltages and currents that
the program works out. **That those figures are right, and cover every wire, isn't proved.**

- **Reading.** No line is skipped, unless it's blank or a comment. That each is read correctly,
  `factory` included, is only tested.
- **Combinations.** Without `--only`, the check tests all at rest, every position of each switch,
  every pair of those, and every named combination. Each is a real way to set the switches, and is
  counted once. If any way is left over, the report says "Combinations not tested", and the count of
  those is right.
- **Switches.** A contact is closed just when its switch or relay is in one of its positions. A load
  is meant to be on just when all the conditions of one of its `operate` lines hold.
- **Relays.** A relay pulls in at half of the voltage and drops out below a tenth, allowing a
  billionth for rounding. A try only counts as settled if it has no short and no relay would move.
  One that doesn't settle always gives a fault, and each relay that keeps moving has its own.
- **Tries.** Without `--only`, each tested combination is tried from cold. If it settles, each
  tested combination that's one switch away is also tried, with the relays as they were left. That
  `--only` follows its steps and judges the right one is only tested.
- **Shorts.** If any round of a try has a short, the report has a short that happens in that round.
- **Overloads and back paths.** Once a try has settled, there's a fault for each wire or fuse whose
  current is over its rating, and for each load that gets a tenth of the voltage and isn't meant to
  be on. The fault may be printed with another try's switches and path.
- **Dim lamps.** Once a try has settled, each lamp that's meant to be on and gets half of the voltage
  or less is listed as not working.
- **Fuses.** If a [path that counts](#which-paths-count-for-a-fuse) reaches a wire without a small
  enough fuse, in any round, the wire isn't called protected. It has a fault, or is counted as left
  out if it's marked `factory`. Nor is a wire called protected if no tested path reaches it.
- **Factory wires.** A marked wire that's found unprotected is counted once as left out, and has no
  UNPROTECTED fault. No other wire is left out, and no mark hides a short or an overload. That a mark
  changes nothing else in the report is only tested.
- **Faults.** Each fault's last switch positions are among those tested. The exit code is never 0 if
  the report has a fault or a load that doesn't work.

It isn't proved that a sound plan passes.

These are checked on every run, and a failed check would stop the program with no report:
- Each reported fault's path starts at the battery, is unbroken with the switches and relays as
  given, and shows that kind of fault. The proof about shorts relies on this.
- An overload's amps, and the volts of a wrongly powered load or a chattering relay, are measured a
  second way, from voltages that have to obey Kirchhoff's laws. For a loop, which parts belong to it
  is partly taken on trust.
- Where a path is dropped for turning away from ground, there's really no way on to ground. The
  proof about fuses relies on this.
- A wire is only called UNPROTECTED, or counted as left out, by a path that counts, unless the search
  for one gave up.

These are only tested:
- Which characters a plan may have.
- The report as it's printed, and that a fault's `Switches:` given to `--only` shows it again, with
  the same relays on.
- The voltages and currents behind anything that isn't a fault.
- That current flows in each load on the path of an overload, a wrongly powered load or a chattering
  relay, and that a wrongly powered load always has a reported path that's feeding it.
- Finding the other loads that don't work, and the `operate` lines that aren't met.
- That the search for a path that counts only gives up in a large tangle with fuses in it.

The tests compare random cars, and their printed reports, with a separate, slow model. The cars have
various voltages, loads, contacts, relays, ground loops, shorts, `operate` lines and `factory` marks.
