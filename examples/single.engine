# Nothing cancels a lone piston.
name Thumper
stroke 80
piston 400

cylinder angle=0 crank=0 rod=140
