battery 12V
switch ignition   off on
switch thermostat cold hot

fuse     F1          15A  battery  box
contact  ignition=on      box      key
wire     white     17.5A  key      dash
contact  thermostat=hot   dash     stat
relay    fan-relay 0.15A  stat     ground
contact  fan-relay=on     box      out
wire     green     17.5A  out      fan+
motor    fan         90W  fan+     ground

operate fan-relay fan when ignition=on thermostat=hot
