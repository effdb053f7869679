# A deadline abandons an attach, and the service comes back after undrain.
zones east
storage takes 3s to 3s
host h1 in east slots 1
disk data in east
service db uses data
run db anywhere
at 3s drain h1 within 0s
at 40s undrain h1
