# The forces nearly cancel, but it rocks end over end.
name Inline three
stroke 82
piston 400
spacing 80

cylinder angle=0 crank=0 rod=137
cylinder angle=0 crank=240 rod=137
cylinder angle=0 crank=120 rod=137
