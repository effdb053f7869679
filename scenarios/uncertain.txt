# The operator gives up on an attach that timed out. It may still succeed, so it keeps h2's only
# slot until a detach is confirmed, and db goes on running on h1 until then.
zones east
host h1 in east slots 1
host h2 in east slots 1
disk data in east
disk pages in east
service db uses data
service search uses pages

slow pages 1m
run db on h1
run search on h2
at 25s slow pages 0s
at 25s stop search
at 25s move db to h2
at 45s explain
