# A saloon that left the factory with two fuses. Its owner has added indicators, a fan and a radio,
# and has made a few mistakes. Some of the unprotected wires are the factory's.
battery 12V

switch ignition   off on
switch lights     off side head
switch brake      off on
switch horn       off on
switch indicator  off left right
switch fan        off on auto
switch radio      off on

# The fuse box. A2 is always live, and A4 is live with the ignition.
wire       brown          35A  battery       A1
fuse       A1-A2          35A  A1            A2
contact    ignition=on         A1            key
wire       white          35A  key           A3
fuse       A3-A4          35A  A3            A4

wire       purple         35A  A2            horn-feed
accessory  horn            4A  horn-feed     horn-return
wire       purple/black   35A  horn-return   horn-push
contact    horn=on             horn-push     ground
operate    horn when horn=on

contact    lights=head         A1            head-switch
wire       blue         17.5A  head-switch   heads
lamp       left-head      50W  heads         ground
lamp       right-head     50W  heads         ground
operate    left-head right-head when lights=head

# The left rear lamp holder has rusted, so no wire joins it to ground.
contact    lights=side,head    A1            side-switch
wire       red             8A  side-switch   tails
lamp       left-tail       5W  tails         left-holder
lamp       right-tail      5W  tails         ground
contact    brake=on            A4            brake-switch
wire       green/purple   35A  brake-switch  stops
lamp       left-stop      21W  stops         left-holder
lamp       right-stop     21W  stops         ground
operate    left-tail right-tail when lights=side,head
operate    left-stop right-stop when ignition=on brake=on

# The indicators are done properly. Their warning lamp grounds through the side that's off.
fuse       indicators    7.5A  A4            flasher
contact    indicator=left      flasher       left-switch
contact    indicator=right     flasher       right-switch
wire       green/red       8A  left-switch   left
wire       green/white     8A  right-switch  right
lamp       left-front     21W  left          ground
lamp       left-rear      21W  left          ground
lamp       right-front    21W  right         ground
lamp       right-rear     21W  right         ground
lamp       warning         2W  left          right
operate    left-front left-rear warning when ignition=on indicator=left
operate    right-front right-rear warning when ignition=on indicator=right

# The fan and the radio share a thin wire, and the fan switch's spare tag has been grounded.
wire       green           8A  A4            dash
contact    fan=on              dash          fan-feed
motor      fan            80W  fan-feed      ground
contact    fan=auto            dash          spare-tag
wire       black          35A  spare-tag     ground
contact    radio=on            dash          radio-feed
accessory  radio           2A  radio-feed    ground
operate    fan when ignition=on fan=on
operate    radio when ignition=on radio=on

combination summer-traffic ignition=on fan=on radio=on brake=on
combination night-junction ignition=on lights=head brake=on indicator=left
