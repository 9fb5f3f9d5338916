# Check-in to the sorting hall: up over a road, down again, and up to the sorter.
belt speed=1.5m/s mass=9kg/m strength=16kN sag=2% start=4s brake=4s friction=0.035 rollers=8kg/m spacing=0.5m

pulley tail wrap=180deg drag=90N  mass=35kg
pulley head wrap=200deg drag=140N mass=60kg
pulley high wrap=180deg drag=90N  mass=35kg   # under the head, on the way back
pulley low  wrap=180deg drag=90N  mass=35kg   # in the dip, on the way back

# The carrying side
run tail   foot   length=30m           bags=35kg/m
run foot   bridge length=22m rise=6m   bags=35kg/m
run bridge brow   length=25m           bags=35kg/m
run brow   dip    length=30m rise=-8m  bags=35kg/m
run dip    head   length=28m rise=7m   bags=35kg/m

# The way back
run head   high   length=4m  rise=-1m  rollers=3kg/m spacing=2m
run high   low    length=24m rise=-6m  rollers=3kg/m spacing=2m
run low    under  length=30m rise=8m   rollers=3kg/m spacing=2m
run under  tail   length=77m rise=-6m  rollers=3kg/m spacing=2m

drive main at=head,tail,low grip=0.35 efficiency=85%
takeup at=high,low,tail plate=25kg carriage=60kg

condition cold friction=115%
condition wet  grip=90%
condition warm friction=70%
