battery 12V
switch fan off on

fuse     F1      15A  battery  box
contact  fan=on       box      dash
wire     green    8A  dash     fan+
motor    fan     60W  fan+     ground

operate fan when fan=on
