# With an odd number on one pin, every other cylinder fires. All nine rods are plain ones here.
name Nine-cylinder radial
stroke 146
piston 2000

cylinder angle=0 crank=0 rod=300 row=1
cylinder angle=40 crank=0 rod=300 row=1
cylinder angle=80 crank=0 rod=300 row=1
cylinder angle=120 crank=0 rod=300 row=1
cylinder angle=160 crank=0 rod=300 row=1
cylinder angle=200 crank=0 rod=300 row=1
cylinder angle=240 crank=0 rod=300 row=1
cylinder angle=280 crank=0 rod=300 row=1
cylinder angle=320 crank=0 rod=300 row=1
