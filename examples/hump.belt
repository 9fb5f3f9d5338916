# Bags go up to a brow and down to the head. The belt comes back empty underneath.
belt speed=1m/s mass=6kg/m strength=12kN start=3s brake=2s friction=0.04 rollers=4kg/m spacing=0.6m
pulley tail wrap=180deg
pulley head wrap=180deg
run tail brow length=18m rise=3m bags=30kg/m
run brow head length=12m rise=-1m bags=30kg/m
run head tail length=30m rise=-2m spacing=1.5m
drive main at=head,tail grip=0.35 efficiency=80%
takeup at=tail,head plate=10kg
