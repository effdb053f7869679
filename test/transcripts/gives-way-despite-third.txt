# A running service gives way, though its move would have made room for a third that's down.
zones z
storage takes 3s to 3s
host h1 in z slots 1
host h2 in z slots 1
disk A in z
service a uses A
disk B in z
service b uses B
disk C in z
service c uses C
disk D in z
service d uses D
run a on h1
run b on h2
at 20s slow B 20s
at 20s stop b
at 20s move a to h2
at 25s run d on h1
at 29s explain
at 30s run c on h2
