# The V8 with a cam, whose valves overlap by 58°.
name Cross-plane V8
stroke 88
piston 700
spacing 112
order 1-8-4-3-6-5-7-2

intake opens=28 closes=72
exhaust opens=78 closes=30

cylinder angle=45 crank=0 rod=145 row=1
cylinder angle=-45 crank=0 rod=145 row=1
cylinder angle=45 crank=90 rod=145 row=2
cylinder angle=-45 crank=90 rod=145 row=2
cylinder angle=45 crank=270 rod=145 row=3
cylinder angle=-45 crank=270 rod=145 row=3
cylinder angle=45 crank=180 rod=145 row=4
cylinder angle=-45 crank=180 rod=145 row=4
