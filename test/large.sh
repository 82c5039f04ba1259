#!/bin/sh
# Plans and checks mills at least as large as the spec's: hundreds of duties, and tens of thousands
# of jobs. Each takes from 0.02 to 10 seconds, and is allowed far more for a slow machine's sake.
set -eu

# Prints 400 duties with periods from 10 ms to 10 s, in nanoseconds, and deadlines from half to one
# and a half periods. They take $1 thousandths of the controller's time, if that's even.
large_mill() {
  load=$1
  for round in $(seq 25); do
    for ms in 10 20 25 40 50 80 100 125 200 250 400 500 1000 2000 5000 10000; do
      period=$((ms * 1000000))
      deadline=$((period / 2 + period / 997 * ((round * 389 + ms * 7) % 997)))
      echo "duty-$round-$ms $period $deadline $((period / 1000 * load / 400))"
    done
  done
}

# Prints 300 duties whose cycle has 103,680 divisors, which no cycle within the limit exceeds. One
# deadline is so short that every frame length but the last has to be rejected.
divisible_mill() {
  cycle=897612484786617600
  echo "alarm $cycle 1 1"
  for round in $(seq 23); do
    for jobs in 16 27 35 64 81 99 128 143 175 221 256 323 391; do
      echo "duty-$round-$jobs $((cycle / jobs)) $((cycle / jobs)) $((cycle / jobs / 310))"
    done
  done
}

# Prints 300 stages that run one after another, each with less time to spare than the one before.
# So the first deadline that's missed keeps changing as the frames get shorter.
staged_mill() {
  cycle=897612484786617600
  period=$((cycle / 200))
  time=$((period / 400))
  spare=1000000000000
  echo "report $cycle $cycle 1"
  for stage in $(seq 300); do
    echo "stage-$stage $period $((stage * time + spare)) $time"
    spare=$((spare * 955 / 1000))
  done
}

# Prints 24,576 duties with different periods, all of which divide the last, and then an odd one.
varied_mill() {
  periods=1
  for prime in 2 2 2 3 3 5 7 11 13 17 19 23 29 31 37 41; do
    periods=$(for period in $periods; do printf '%s\n' $period $((period * prime)); done | sort -nu)
  done

  for period in $periods; do echo "duty-$period $period $period 1"; done
  echo "odd 43 43 1"
}

# Prints 300 stages in one chain, listed last to first, each released a little after the one before.
# Each names the $1 stages before it.
chained_mill() {
  echo "report 200000000 200000000 1"
  for stage in $(seq 300 -1 1); do
    first=$((stage > $1 ? stage - $1 : 1))
    leaders=$(seq -f 'after stage-%g' -s ' ' $first $((stage - 1)))
    echo "stage-$stage 1000000 $((1200000 - 3 * stage)) 3000 offset $((stage * 1000)) $leaders"
  done
}

expect_text() {
  grep -qF -- "$2" "$1" || { echo "expected '$2' in $1, but got: $(tail -n 3 "$1")"; exit 1; }
}

# Each command has $2 seconds, or else 30.
expect_plan() {
  timeout "${2:-30}" "$PROGRAM" plan duties > table
  timeout "${2:-30}" "$PROGRAM" check duties table > out
  expect_text out "$1"
}

# Plans with the options given. The table has to pass check, and have the lines of the last one.
expect_reordered() {
  timeout 120 "$PROGRAM" plan duties "$@" > reordered
  timeout 120 "$PROGRAM" check duties reordered > out
  test "$(LC_ALL=C sort table | cksum)" = "$(LC_ALL=C sort reordered | cksum)" ||
    { echo "--first changed the table's lines"; exit 1; }
}

expect_refusal() {
  code=0
  timeout 30 "$PROGRAM" plan duties > table 2> err || code=$?
  test "$code" = "$1" || { echo "expected exit code $1, but got $code"; exit 1; }
  expect_text err "$2"
}

large_mill 1000 > duties
expect_plan '70,200 jobs in 2,000 frames of length 5000000'
expect_reordered $(sed 's/ .*//; s/^/--first /' duties)

large_mill 1002 > duties
expect_refusal 1 "in the whole cycle, 20000000 of the work doesn't fit"

divisible_mill > duties
expect_plan '45,058 jobs in 897,612,484,786,617,600 frames of length 1'

staged_mill > duties
expect_plan '60,001 jobs in 104,499,040,800 frames of length 8589672'

# With any longer frames, the first jobs have too few whole ones for their work.
for leaders in 1 300; do
  chained_mill $leaders > duties
  expect_plan '60,001 jobs in 625 frames of length 320000'
  expect_reordered $(seq -f '--first stage-%g' 300 -1 1)
done

echo 'stage-0 1000000 1000000 1 after stage-300' >> duties
sed 's/^stage-1 .*/& after stage-0/' duties > circle
mv circle duties
expect_refusal 2 'line 2: stage-300 follows itself'

# The most jobs that plan takes, and then one more.
printf 'tension 2 2 1\nreport 19999998 19999998 1\n' > duties
expect_plan '10,000,000 jobs in 9,999,999 frames of length 2' 120

# Only the two lines of frame 0 change places.
timeout 120 "$PROGRAM" plan duties --first report > reordered
{ head -n 3 table; printf '0 report 0 1\n0 tension 0 1\n'; tail -n +6 table; } | cmp - reordered

# Half a million lines have to pass as many others in one frame.
printf 'tension 4 4000000 1\nsteam 4 3999999 1\nreport 2000000 2000000 1\n' > duties
expect_plan '1,000,001 jobs in 1 frame of length 2000000'
expect_reordered --first tension
head -n 4 reordered > top
expect_text top '0 tension 1 1 carried'

# A named line takes up a chain of 200,000 that it has to wait for, and passes just the log's.
{
  printf 'log 1000000 1000000 1\nstage-0 1000000 1000000 1\n'
  seq 200000 | awk '{ print "stage-" $1, "1000000 1000000 1 after stage-" ($1 - 1) }'
} > duties
expect_plan '200,002 jobs in 1 frame of length 1000000'
expect_reordered --first stage-200000
{ sed 4d table; echo '0 log 0 1'; } | cmp - reordered

printf 'tension 2 2 1\nreport 20000000 20000000 1\n' > duties
expect_refusal 2 'has 10000001 jobs, and the most is 10000000'

varied_mill > duties
expect_refusal 2 'without the period 43 (odd), the cycle would be 3651003162326520'
