# Two services trade places between full hosts, on a bad network and with crashing controllers.
zones east
host h1 in east slots 2
host h2 in east slots 2
disk data in east
disk log in east
disk inbox in east
disk outbox in east
service db uses data log
service mail uses inbox outbox

run db on h1
run mail on h2
at 30s lose 15%
at 30s repeat 15%
at 30s hold 15% up to 90s
at 30s move db to h2
at 30s move mail to h1
at 45s crash attacher
at 60s restart attacher
at 70s crash scheduler
at 90s restart scheduler
