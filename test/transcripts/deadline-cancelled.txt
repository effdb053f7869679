# A deadline that's cancelled or replaced takes nothing off.
zones east
storage takes 3s to 3s
host h1 in east slots 0
host h2 in east slots 0
host h3 in east slots 0
service a
service b
run a on h1
run b on h2
at 20s drain h1 within 20s
at 20s drain h2 within 20s
at 20s drain h3 within 25s
at 30s drain h2
at 40s undrain h1
