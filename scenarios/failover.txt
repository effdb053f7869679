# h1 is cut off and goes on writing. Its disks stay put until the power service has turned it off.
zones east west
host h1 in east slots 2
host h2 in west slots 4
disk data in east west
disk log in east west
service db uses data log

run db anywhere
at 30s cut h1
at 30s crash power
at 90s explain
at 2m restart power
