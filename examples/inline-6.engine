# It neither shakes nor rocks.
name Inline six
stroke 90
piston 500
spacing 91
order 1-5-3-6-2-4

cylinder angle=0 crank=0 rod=145
cylinder angle=0 crank=240 rod=145
cylinder angle=0 crank=120 rod=145
cylinder angle=0 crank=120 rod=145
cylinder angle=0 crank=240 rod=145
cylinder angle=0 crank=0 rod=145
