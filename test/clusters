# Prints the parts of the large scenarios, and the whole of two that several scripts run.

# Prints the numbers from 0 up to, but not including, this one.
below() { seq 0 $(($1 - 1)); }

# hosts COUNT SLOTS ZONE [ZONE]
# They're named h0, h1 and so on. With two zones, the odd ones are in the second.
hosts() {
  for h in $(below "$1"); do
    if [ $((h % 2)) = 0 ]; then zone=$3; else zone=${4:-$3}; fi
    echo "host h$h in $zone slots $2"
  done
}

# services COUNT NAME ZONES DISK...
# `services 2 s "z y" d` lists s0 and s1, which use d0 and d1.
services() (
  count=$1 name=$2 zones=$3
  shift 3
  for s in $(below "$count"); do
    disks=
    for disk; do
      echo "disk $disk$s in $zones"
      disks="$disks $disk$s"
    done
    echo "service $name$s uses$disks"
  done
)

# run_anywhere COUNT NAME
run_anywhere() {
  for s in $(below "$1"); do echo "run $2$s anywhere"; done
}

# groups_of_three COUNT NEEDS
# The first has s0, s1 and s2. Each is spread by host.
groups_of_three() {
  for g in $(below "$1"); do
    echo "group g$g needs $2 of s$((3 * g)) s$((3 * g + 1)) s$((3 * g + 2))"
    echo "spread g$g by host"
  done
}

# cluster HOSTS SERVICES
# The hosts have 5 slots each and the services one disk, all in the zone z. The zone y is empty.
cluster() {
  echo "zones z y"
  hosts "$1" 5 z
  services "$2" s z d
}

# replacement START
# 5,000 services fill 1,000 hosts, and are stopped at 1m. As many others are started at START.
replacement() {
  cluster 1000 10000
  run_anywhere 5000 s
  for s in $(below 5000); do
    echo "at 1m stop s$s"
    echo "at $1 run s$((s + 5000)) anywhere"
  done
}

# long_outage START
# A replacement during which storage is down, from 1m to 50m.
long_outage() {
  echo "at 1m crash storage"
  echo "at 50m restart storage"
  replacement "$1"
}

# long_drain GAP
# 10,000 services fill 2,000 hosts, of which half are drained at 1m. Their deadlines are GAP seconds
# apart, and the last is 2997s later.
long_drain() {
  cluster 2000 10000
  run_anywhere 10000 s
  for h in $(below 1000); do echo "at 1m drain h$h within $((2997 - $1 * (999 - h)))s"; done
}
