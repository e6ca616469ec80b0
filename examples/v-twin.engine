# Both rods share one pin, so the sparks can't be even.
name 45° V-twin
stroke 102
piston 600

cylinder angle=-22.5 crank=0 rod=189 row=1
cylinder angle=22.5 crank=0 rod=189 row=1
