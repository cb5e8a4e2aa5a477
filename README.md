# Old Car Wiring Check

`wirecheck` tries a classic car's wiring plan with every switch at rest, each switch moved alone,
each pair, and any combinations that you name. It reports shorts, overloaded wires and fuses,
accessories that are powered by mistake, and wires that no fuse protects. Each fault comes with the
switch positions and the path that reproduce it.

    stet build -o tmp/wirecheck
    tmp/wirecheck examples/two-fuse-saloon.plan
    tmp/wirecheck examples/two-fuse-saloon.plan --only 'ignition=on brake=on'
    tmp/wirecheck examples/fog-lamp.plan --only foggy-night

`--only` tests one combination, and also says what's on in it. It takes a name, or whatever follows
`Switches:` in a report. The exit code is 0 if nothing was found in the tested combinations, 1 if
there's a fault or a load that doesn't work, 2 if the plan or the command can't be read, and 3 if
the report couldn't be written. One of the saloon's faults is:

    POWERED BY MISTAKE: lamp left-stop from stops to left-holder (line 39)
      It gets 1.9 V of 12 V, by a back path through lamp left-tail and lamp right-stop.
      Switches: lights=side (the others at rest)
      Path from the battery:
        brown wire                35 A  to A1           line 14
        contact lights=side,head        to side-switch  line 33
        red wire                   8 A  to tails        line 34
        lamp left-tail             5 W  to left-holder  line 35
        lamp left-stop            21 W  to stops        line 39
        lamp right-stop           21 W  to ground       line 40

The report ends with how many combinations weren't tested. The ignition counts as one switch of a
pair, so **name the combinations that you drive with**, such as ignition, headlamps, wipers and fan.

## Writing a plan

A plan is a text file with one thing on each line, in any order. A `#` that begins a line or follows
a space starts a comment. Names have no spaces and no `#`, and case doesn't matter. Each part joins
two *terminals*, which you name as you like. Two are built in: `battery` is the live post, and
`ground` is the body and the other post, whether the car is positive or negative ground.

| Line | Meaning |
|-|-|
| `battery 12V` | The battery's voltage. |
| `switch lights off side head` | A switch and its positions. It rests in the first. |
| `contact lights=side,head box dash` | A contact that joins `box` to `dash` in those positions. |
| `wire red/white 8A dash tails` | A wire's color, its rating and its two terminals. |
| `fuse F1 8A battery box` | A fuse's name, its continuous rating and its terminals. |
| `lamp tail 5W tails ground` | A load, in watts or amps. `motor` and `accessory` work the same way. |
| `operate tail when lights=side,head` | These loads should be on when all of these conditions hold, and off unless another such line applies. With no `when`, they're always on. |
| `combination night lights=head` | Another combination to test. Switches that it leaves out are at rest. |

Loads are fixed resistances, and wires have none. So the check knows nothing of a motor's starting
current, voltage drop, diodes or the dynamo. Write a relay as a contact of the switch that works it.

## What's proved, and what isn't

Proved, for every run that gets as far as a report:
- **Reading.** A plan that's accepted has one entry for each line that isn't blank or a comment.
  That the entry says what the line does is only tested.
- **Combinations.** Those chosen include all at rest, every position of each switch, every pair of
  those, and every named one. Each is a real way to set the switches, and none is counted twice.
  The untested count is all the ways less those tested, and the report's line about it begins
  "Combinations not tested" unless every way was tested.
- **Switches.** A contact is closed just when its switch is in one of its positions. A load is meant
  to be on just when all the conditions of one of its `operate` lines hold.
- **Shorts.** If a tested combination has a short, one of the faults is a short whose path is closed
  in that combination.
- **Overloads and back paths.** In a tested combination with no short, there's a fault for each wire
  or fuse whose current is over its rating, and for each load that gets a tenth of the voltage and
  isn't meant to be on. This goes by the voltages and currents that are worked out. That those are
  right, and cover every wire, is only tested. The fault may come from another combination, and
  it's only tested that one of a load's reported paths feeds it in this one.
- **Fuses.** If a path in a tested combination gets to a wire without crossing a fuse that's rated
  no higher, the wire has a fault and isn't counted as protected. That covers every closed path from
  the battery, through loads too, but for two kinds: one that goes on from ground, and one that has
  passed a load, come to wiring that's joined to ground, and then crosses a load or turns away from
  ground. A wire only counts as protected if a closed path gets to it in some tested combination.
- **Faults.** Each fault's switch positions are among those tested, and a check that finds a fault
  or a load that doesn't work never exits with 0.

The proofs stop at the list of faults. Printing it is only tested.

Checked on every run, where a failed check would stop the program with no report:
- Each fault's path starts at the battery, is unbroken with the switches as given, and shows that
  kind of fault. The proof about shorts relies on this.
- An overload's amps and a wrongly powered load's volts are measured a second way, from voltages
  that have to obey Kirchhoff's laws. For a loop, which parts belong to it is partly taken on trust.
- Where a path is cut short for turning away from ground, there's really no way on to ground. The
  proof about fuses relies on this.

Only tested: the voltages and currents behind anything that isn't a fault, that current flows in
each load on the path of an overload or a wrongly powered load, the loads that don't work, that no
wire is reported for a path that the fuse rule leaves out, and the printed report. Random cars, with
various voltages, loads, contacts and `operate` lines, are compared with a separate, slow model.
Their reports are read back and compared with it too, and each fault's printed switch positions,
given to `--only`, have to print the same fault again.

A plan of 60 switches and 780 wires, which is 7,201 combinations, takes about five seconds.
