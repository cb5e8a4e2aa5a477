battery 12V
switch lights off side head
switch fog    off on

fuse     F1             8A  battery     box
contact  lights=side,head   box         dash
wire     red            8A  dash        fog-switch
contact  fog=on             fog-switch  fog-feed
wire     red/yellow     8A  fog-feed    bumper
lamp     fog-lamp      55W  bumper      bracket
wire     black          8A  bracket     ground

operate fog-lamp when lights=side,head fog=on
combination foggy-night lights=head fog=on
