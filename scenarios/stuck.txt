# Three services get stuck, each for its own reason.
zones east west
host h1 in east slots 2
host h2 in east slots 2
host h3 in west slots 2
disk data in east
disk log in east
disk inbox in east
disk pages in west
disk old in east
disk new in west
service db uses data log
service mail uses inbox
service search uses pages
service archive uses old new

run db anywhere
run mail on h2
run archive anywhere
at 30s drain h1
at 30s cut storage
at 30s run search in west
