# Two go up as two go down, which still leaves a buzz at twice the crank's speed.
name Inline four
stroke 86
piston 500
spacing 96
order 1-3-4-2

cylinder angle=0 crank=0 rod=145
cylinder angle=0 crank=180 rod=145
cylinder angle=0 crank=180 rod=145
cylinder angle=0 crank=0 rod=145
