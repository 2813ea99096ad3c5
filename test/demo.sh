#!/bin/sh
# Builds the demo, and runs it against the sample register over real HTTP.
set -e

work=$(mktemp -d)
server=
trap '[ -z "$server" ] || kill "$server"; rm -rf "$work"' EXIT
stet build demo/main.stet -o "$work/demo"

# The server redirects a request for a folder to its index, which here is a valid record.
cp -R demo/register "$work/register"
mkdir "$work/register/benchmarks/MOVED"
echo "MOVED RVD2011 2011-06-15 0 0 0 0" > "$work/register/benchmarks/MOVED/index.html"

echo "LOW RVD2011 2027-01-01 50 0 -10000 0" > "$work/register/benchmarks/LOW"
echo "ZERO RVD2011 2027-01-01 60 0 -10000 0" > "$work/register/benchmarks/ZERO"

timeout 60 python3 -u -m http.server 0 --bind 127.0.0.1 --directory "$work/register" \
  > "$work/started" 2> "$work/requests" &
server=$!
until grep -qs 'port [0-9]* ' "$work/started"; do
  kill -0 "$server"
  sleep 0.1
done
port=$(sed -n 's/.* port \([0-9]*\) .*/\1/p' "$work/started")
export REGISTER_URL="http://127.0.0.1:$port"

"$work/demo" 2027-01-07 HV1041 PL-7 HV1041 > "$work/heights"
diff - "$work/heights" <<END
HV1041: 12.267850 m ± 3.712 mm in RVD2011
PL-7: -1.334632 m ± 5.001 mm in RVD2011
HV1041: 12.267850 m ± 3.712 mm in RVD2011
END
[ "$(grep -c 'GET /benchmarks/' "$work/requests")" = 2 ]

# Small letters give the same heights, from two more requests.
"$work/demo" 2027-01-07 hv1041 Pl-7 HV1041 > "$work/typed"
diff "$work/heights" "$work/typed"
[ "$(grep -c 'GET /benchmarks/' "$work/requests")" = 4 ]

# A height just below zero keeps its sign, and zero has none.
"$work/demo" 2027-01-07 low zero > "$work/heights"
diff - "$work/heights" <<END
LOW: -0.000010 m ± 0.000 mm in RVD2011
ZERO: 0.000000 m ± 0.000 mm in RVD2011
END

# The arguments are a command, which has to send nothing, print no height and exit with 2.
expect_usage_error() {
  status=0
  "$@" > "$work/heights" 2> "$work/error" || status=$?
  [ "$status" = 2 ]
  [ ! -s "$work/heights" ]
  [ "$(grep -c 'GET /benchmarks/' "$work/requests")" = 6 ]
}

expect_usage_error "$work/demo" 2027-02-30 LOW
expect_usage_error env -u REGISTER_URL "$work/demo" 2027-01-07 LOW

# The first argument is part of the message, and the rest are ids.
expect_refusal() {
  message=$1
  shift
  status=0
  "$work/demo" 2027-01-07 "$@" > "$work/heights" 2> "$work/error" || status=$?
  [ "$status" = 1 ]
  [ ! -s "$work/heights" ]
  grep -qF "$message" "$work/error"
}

expect_refusal "RVD2011 has HV1041, PL-7; RVD1988 has OLD-88" HV1041 OLD-88 PL-7
expect_refusal "can't fetch benchmark HV9: the register has no such benchmark" HV1041 HV9
expect_refusal "can't fetch benchmark hv9: the register has no such benchmark" hv1041 hv9
expect_refusal "can't fetch benchmark pl_7: an id is 1 to 32 letters, digits and hyphens" pl_7
expect_refusal "can't fetch benchmark MOVED: the register answered with status 301" MOVED
[ "$(grep -c 'GET /benchmarks/MOVED' "$work/requests")" = 1 ]
