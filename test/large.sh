#!/bin/sh
# Checks plans that are far larger than a car's, and of awkward shapes.
set -e

# 60 switches of three positions, with 780 wires and 120 lamps, all properly fused.
awk 'BEGIN {
  print "battery 12V"
  for (s = 0; s < 60; s++) {
    print "switch s" s " off low high"
    print "fuse f" s " 5A battery t" s "-0"
    for (w = 0; w < 9; w++) print "wire brown " 5 + w % 4 "A t" s "-" w " t" s "-" w + 1
    for (p = 0; p < 2; p++) {
      position = p ? "high" : "low"
      lamp = position s
      print "contact s" s "=" position " t" s "-9 a" lamp
      print "wire red 8A a" lamp " b" lamp
      print "lamp " lamp " 21W b" lamp " c" lamp
      print "wire black 8A c" lamp " ground"
      print "operate " lamp " when s" s "=" position
    }
  }
}' > wide.plan
"$PROGRAM" wide.plan > out
grep -qF 'Found no faults in 7,201 tested combinations.' out
grep -qF 'Wires protected on every tested path: 780 of 780.' out

# The same with fuses that are too large, and every wire marked as the factory's.
sed '/^fuse /s/ 5A / 35A /; /^wire /s/$/ factory/' wide.plan > factory.plan
"$PROGRAM" factory.plan > out
grep -qF 'Found no faults in 7,201 tested combinations.' out
grep -qF 'Faults left out for factory wires: 780.' out
grep -qF 'Wires protected on every tested path: 0 of 780.' out

# One loop of 50,000 wires, with a thin one halfway around.
awk 'BEGIN {
  print "battery 12V\nfuse f 8A battery t0\nmotor fan 5A t1 ground\noperate fan"
  for (w = 0; w < 50000; w++) print "wire red " (w == 25000 ? 1 : 8) "A t" w " t" (w + 1) % 50000
}' > ring.plan
code=0
"$PROGRAM" ring.plan > out || code=$?
[ "$code" = 1 ]
grep -qF "It's rated 1 A and is in a loop where it could carry up to 5 A." out
grep -qF 'Found 2 faults in 1 tested combination.' out

# Reading takes about a second for 100,000 of each kind of line that a plan may have many of. The
# last line is wrong, so that the check stops once it's all been read.
awk 'BEGIN {
  print "battery 12V\nswitch s off on"
  for (n = 0; n < 100000; n++) {
    print "fuse f" n " 5A battery a" n "\nwire w" n " 8A a" n " b" n "\ncontact s=on b" n " c" n
    print "lamp l" n " 5W c" n " ground\noperate l" n " when s=on\ncombination n" n " s=on"
    print "contact r" n "=on b" n " d" n "\nrelay r" n " 1W c" n " ground"
  }
  print "operate"
}' > long.plan
code=0
timeout 45 "$PROGRAM" long.plan 2> err || code=$?
[ "$code" = 2 ]
grep -qF 'long.plan:800003: expected a line like' err

# Every combination of 16 switches, by name. It takes a few seconds.
awk 'BEGIN {
  print "battery 12V\nlamp clock 1W battery ground\noperate clock"
  for (s = 0; s < 16; s++) print "switch s" s " 0 1"
  for (c = 0; c < 65536; c++) {
    line = "combination c" c
    for (s = 0; s < 16; s++) line = line " s" s "=" int(c / 2 ^ s) % 2
    print line
  }
}' > named.plan
timeout 45 "$PROGRAM" named.plan > out
grep -qF 'Found no faults in 65,536 tested combinations.' out
grep -qF 'Every combination of the switches was tested.' out

# 60 fans, each on a relay that its own switch latches until the key is off.
awk 'BEGIN {
  print "battery 12V\nswitch key off on\ncontact key=on battery live"
  for (s = 0; s < 60; s++) {
    print "switch s" s " off on\nfuse f" s " 8A live box" s
    print "contact s" s "=on box" s " coil" s "\ncontact r" s "=on box" s " coil" s
    print "relay r" s " 0.15A coil" s " ground"
    print "wire green 8A coil" s " fan" s "\nmotor m" s " 90W fan" s " ground"
    print "operate r" s " m" s " when r" s "=on"
  }
}' > latches.plan
timeout 45 "$PROGRAM" latches.plan > out
grep -qF 'Found no faults in 1,892 tested combinations.' out
grep -qF 'Wires protected on every tested path: 60 of 60.' out

# A ring of 300 relays, in which each pulls in the next and the last cuts off the first.
awk 'BEGIN {
  print "battery 12V\ncontact r299=off battery c0"
  for (r = 0; r < 300; r++) print "relay r" r " 1W c" r " ground"
  for (r = 1; r < 300; r++) print "contact r" r - 1 "=on battery c" r
}' > chatter.plan
code=0
timeout 45 "$PROGRAM" chatter.plan > out || code=$?
[ "$code" = 1 ]
[ "$(grep -c '^CHATTERS' out)" = 300 ]

# The first plan again, with 60 fused loops of ground wiring and a small tangle that are always live.
# None of their green wires can be reached without its fuse by a path that goes on to ground.
awk 'BEGIN {
  for (n = 0; n < 60; n++) {
    print "fuse big" n " 35A battery box" n "\nlamp tail" n " 5W box" n " holder" n "\noperate tail" n
    print "wire black 35A holder" n " stud" n "\nwire strap 35A stud" n " ground"
    print "fuse small" n " 8A holder" n " case" n "\nwire green 8A case" n " stud" n
    print "wire spare 35A holder" n " ground"
  }
  print "lamp dome 5W box0 g0\noperate dome\nwire strap 35A g4 ground"
  print "wire green 8A g24 z\nfuse z 8A z g20"
  for (g = 0; g < 25; g++) {
    if (g % 5) print "wire black 35A g" g - 1 " g" g
    if (g >= 5) print "wire black 35A g" g - 5 " g" g
  }
}' | cat wide.plan - > loops.plan
timeout 45 "$PROGRAM" loops.plan > out
grep -qF 'Found no faults in 7,201 tested combinations.' out
grep -qF 'Wires protected on every tested path: 1062 of 1062.' out

# One loop of ground wiring with 2^500 ways through it, each of which would have to double back.
awk 'BEGIN {
  print "battery 12V\nfuse big 35A battery box\nlamp tail 5W box d0\noperate tail"
  for (n = 0; n < 1000; n++) {
    print "wire black 35A d" int(n / 2) " m" n "\nwire black 35A m" n " d" int(n / 2) + 1
  }
  print "wire green 8A d500 z\nfuse small 8A z d0\nwire strap 35A d0 ground\nwire strap 35A d500 ground"
}' > diamonds.plan
timeout 45 "$PROGRAM" diamonds.plan > out
grep -qF 'Wires protected on every tested path: 2003 of 2003.' out

# A tangle of 900 terminals that can't be settled. Its green wire is blamed, and the check ends.
awk 'BEGIN {
  print "battery 12V\nfuse big 35A battery box\nlamp tail 5W box g0\noperate tail"
  print "wire strap 35A g29 ground\nwire green 8A g899 z\nfuse small 8A z g870"
  for (g = 0; g < 900; g++) {
    if (g % 30) print "wire black 35A g" g - 1 " g" g
    if (g >= 30) print "wire black 35A g" g - 30 " g" g
  }
}' > tangle.plan
code=0
timeout 45 "$PROGRAM" tangle.plan > out || code=$?
[ "$code" = 1 ]
grep -qF 'UNPROTECTED: green wire' out
grep -qF 'Wires protected on every tested path: 1741 of 1742.' out
