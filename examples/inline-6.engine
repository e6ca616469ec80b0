# Textbooks call it balanced. It doesn't rock, and the forces that come once and twice a turn cancel.
# The 3.1 N that's left is a faint buzz, six times a turn. A leaning rod puts that ripple in each
# piston's motion, and all six ripples are in step, so they add up.
name Inline six
stroke 90
piston 500
spacing 91
order 1-5-3-6-2-4

cylinder angle=0 crank=0 rod=145
cylinder angle=0 crank=240 rod=145
cylinder angle=0 crank=120 rod=145
cylinder angle=0 crank=120 rod=145
cylinder angle=0 crank=240 rod=145
cylinder angle=0 crank=0 rod=145
