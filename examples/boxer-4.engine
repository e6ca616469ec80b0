# Opposite pistons mirror each other.
name Boxer four
stroke 79
piston 500
spacing 55
order 1-3-2-4

cylinder angle=-90 crank=-90 rod=131
cylinder angle=90 crank=90 rod=131
cylinder angle=-90 crank=90 rod=131
cylinder angle=90 crank=-90 rod=131
