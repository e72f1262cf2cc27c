#!/bin/sh
# Builds the library for C++, and runs the C++ tests and the small caller.
set -eu

work=$(mktemp -d)
trap 'rm -rf "$work"' EXIT

stet build --lib c dubbing.stet -o "$work/lib"
compile() {
  name=$1
  shift
  c++ -std=c++20 -Wall -Wextra -Werror -I"$work/lib" "$@" "hosts/cpp/$name.cpp" \
    "$work/lib/libdubbing.a" -pthread -o "$work/$name"
}

# The sanitizers catch a value that dubbing.hpp frees too early, twice or never.
sanitize='-fsanitize=address,undefined -fno-sanitize-recover=all'
cc $sanitize -c "$work/lib/dubbing_rt.c" -o "$work/runtime.o"
compile tests $sanitize "$work/runtime.o"
"$work/tests"

compile cut_reels -O2

# The example in README.md.
"$work/cut_reels" 30 examples/episode.edl "$work/reels" '01:10:00;00' >"$work/printed"
diff - "$work/printed" <<'END'
overlap on A2: 01:05:00;02 to 01:05:01;00, events 5 and 6
gap on A1: 01:15:00;02 to 01:15:02;02
reel-1.edl: 01:00:00;00 to 01:10:01;00
reel-2.edl: 01:10:01;00 to 01:22:00;02, start moved from 01:10:00;00
END
grep -q '^002  COCINA   V     C        03:00:03;00 03:12:02;02 01:10:01;00 01:22:00;02' \
  "$work/reels/reel-2.edl"
grep -q '^\* FROM CLIP NAME: La discusión' "$work/reels/reel-2.edl"

# Its example in C++, which prints the same reels.
sed -n '/^```cpp$/,/^```$/p' README.md | grep -v '^```' >"$work/example.cpp"
c++ -std=c++20 -I"$work/lib" -Ihosts/cpp "$work/example.cpp" "$work/lib/libdubbing.a" -pthread \
  -o "$work/example"
"$work/example" <examples/episode.edl >"$work/printed" 2>"$work/error"
echo '2 gaps or overlaps' | diff - "$work/error"
cat "$work"/reels/reel-[12].edl | cmp - "$work/printed"

# Its example of a cut by length, where ten minutes would end inside the dissolve.
"$work/cut_reels" 30 examples/episode.edl "$work/tens" --longest 17982 >"$work/printed"
diff - "$work/printed" <<'END'
overlap on A2: 01:05:00;02 to 01:05:01;00, events 5 and 6
gap on A1: 01:15:00;02 to 01:15:02;02
reel-1.edl: 01:00:00;00 to 01:09:58;00
reel-2.edl: 01:09:58;00 to 01:19:58;00
reel-3.edl: 01:19:58;00 to 01:22:00;02
END

# Reels that are cut by length are written just as if their boundaries were given.
echo '001 CALLE V C 02:00:00;00 02:45:00;02 01:00:00;00 01:45:00;02' >"$work/long.edl"
"$work/cut_reels" 30 "$work/long.edl" "$work/twenties" --longest 35964 >"$work/printed"
diff - "$work/printed" <<'END'
reel-1.edl: 01:00:00;00 to 01:20:00;00
reel-2.edl: 01:20:00;00 to 01:40:00;00
reel-3.edl: 01:40:00;00 to 01:45:00;02
END
"$work/cut_reels" 30 "$work/long.edl" "$work/given" '01:20:00;00' '01:40:00;00' >/dev/null
diff -r "$work/twenties" "$work/given"

# A length may be too large for 64 bits. This one would wrap around to 288.
"$work/cut_reels" 30 "$work/long.edl" "$work/whole" --longest 18446744073709551904 >"$work/printed"
echo 'reel-1.edl: 01:00:00;00 to 01:45:00;02' | diff - "$work/printed"

# Each rate's name, by the last frame number before a minute and the first one after it.
expect_rate() {
  echo "1 X V C 00:00:00:00 00:00:00:01 $2 $3" | tr ';' ':' >"$work/minute.edl"
  "$work/cut_reels" "$1" "$work/minute.edl" "$work/rate-$1" >"$work/printed"
  echo "reel-1.edl: $2 to $3" | diff - "$work/printed"
}

expect_rate 24 00:00:59:23 00:01:00:00
expect_rate 25 00:00:59:24 00:01:00:00
expect_rate 30 00:00:59:29 00:01:00:00
expect_rate 30df '00:00:59;29' '00:01:00;02'
expect_rate 50 00:00:59:49 00:01:00:00
expect_rate 60 00:00:59:59 00:01:00:00
expect_rate 60df '00:00:59;59' '00:01:00;04'

# An overlap names its events by their numbers, and not by where they stand in the list.
cat >"$work/overlap.edl" <<'END'
020 X V C 00:00:00:00 00:00:02:00 01:00:00:00 01:00:02:00
010 Y V C 00:00:00:00 00:00:02:00 01:00:01:00 01:00:03:00
END
"$work/cut_reels" 25 "$work/overlap.edl" "$work/overlap" >"$work/printed"
grep -qx 'overlap on V: 01:00:01:00 to 01:00:02:00, events 20 and 10' "$work/printed"

# Two boundaries early in the dissolve leave an empty reel, which is still written.
"$work/cut_reels" 30 examples/episode.edl "$work/three" '01:09:58;01' '01:09:58;02' >"$work/printed"
grep -qx 'reel-2.edl: 01:09:58;00 to 01:09:58;00, start moved from 01:09:58;01, empty' \
  "$work/printed"
printf 'TITLE: LA CASA AZUL 12 REEL 2\r\nFCM: DROP FRAME\r\n' | cmp - "$work/three/reel-2.edl"

expect_refusal() {
  message=$1
  shift
  status=0
  "$work/cut_reels" "$@" >"$work/printed" 2>"$work/error" || status=$?
  [ "$status" = 1 ]
  echo "cut_reels: $message" | diff - "$work/error"
}

expect_refusal "$work/reels isn't empty" 30 examples/episode.edl "$work/reels"
expect_refusal "can't read missing.edl" 30 missing.edl "$work/none"
expect_refusal "can't read examples" 24 examples "$work/none"
expect_refusal '01:11:00;00: drop-frame timecode skips this frame number' \
  30 examples/episode.edl "$work/none" '01:11:00;00'

# A hidden file counts too. The gaps are still reported, and the folder is left as it was.
cat >"$work/gap.edl" <<'END'
001 CALLE  V C 00:00:10:00 00:00:20:00 01:00:00:00 01:00:10:00
002 COCINA V C 00:01:00:00 00:01:05:00 01:00:20:00 01:00:25:00
END
mkdir -p "$work/hidden/reels"
touch "$work/hidden/reels/.oculto"
(
  cd "$work/hidden"
  expect_refusal "reels isn't empty" 24 "$work/gap.edl" reels
)
echo 'gap on V: 01:00:10:00 to 01:00:20:00' | diff - "$work/printed"
[ "$(ls -A "$work/hidden/reels")" = .oculto ]

echo 'TITLE: T' >"$work/title.edl"
expect_refusal 'the list has no events' 24 "$work/title.edl" "$work/none" --longest 288
for length in 0 -1; do
  expect_refusal 'the length has to be at least 1 frame' \
    30 examples/episode.edl "$work/none" --longest "$length"
done
why='since dissolves or speed changes allow no cut between 01:09:58;00 and 01:10:01;00'
expect_refusal "the length has to be at least 90 frames, $why" \
  30 examples/episode.edl "$work/none" --longest 89

expect_usage() {
  rate=$1
  shift
  status=0
  "$work/cut_reels" "$rate" examples/episode.edl "$work/none" "$@" 2>"$work/error" || status=$?
  [ "$status" = 2 ]
  grep -q '^usage: ' "$work/error"
}

expect_usage 29.97
expect_usage 30 --longest
for length in 20m '' - 288.5 0x120; do expect_usage 30 --longest "$length"; done
expect_usage 30 --longest 288 01:00:05:00
expect_usage 30 01:00:05:00 --longest 288
expect_usage 30 01:00:05:00 --longest
expect_usage 30 --longest 288 --longest 288
[ ! -e "$work/none" ]

# A reel that doesn't reach the disk is an error. Here no file may grow.
status=0
error=$(
  trap '' XFSZ
  ulimit -f 0
  "$work/cut_reels" 30 examples/episode.edl "$work/full" 2>&1 >/dev/null
) || status=$?
[ "$status" = 1 ]
[ "$error" = "cut_reels: can't write $work/full/reel-1.edl" ]

# So is a report that can't be printed, or its gaps and overlaps would go unseen.
status=0
"$work/cut_reels" 30 examples/episode.edl "$work/unseen" >/dev/full 2>"$work/error" || status=$?
[ "$status" = 1 ]
echo "cut_reels: can't write the report" | diff - "$work/error"

# Cuts each of the named lists into one folder, all at the same time. Just one run may succeed, and
# the folder then has to hold just what that run writes when it's alone.
race() {
  folder=$1
  shift
  runs=
  for name in "$@"; do
    "$work/cut_reels" 24 "$work/$name.edl" "$folder" --longest 28800 >/dev/null \
      2>"$work/$name.error" &
    runs="$runs $name:$!"
  done

  winners=
  for run in $runs; do
    status=0
    wait "${run#*:}" || status=$?
    if [ "$status" = 0 ]; then
      winners="$winners ${run%:*}"
    else
      [ "$status" = 1 ]
      [ "$(cat "$work/${run%:*}.error")" = "cut_reels: $folder isn't empty" ]
    fi
  done

  set -- $winners
  [ $# = 1 ] || { echo "$# runs succeeded in one folder:$winners"; exit 1; }
  diff -r "$work/$1.alone" "$folder"
  rm -r "$folder"
}

# Makes a list that plays one source for some minutes, and its reels.
add_episode() {
  printf '001 %s V C 00:00:00:00 %02d:%02d:00:00 01:00:00:00 %02d:%02d:00:00\n' \
    "$1" $(($2 / 60)) $(($2 % 60)) $(($2 / 60 + 1)) $(($2 % 60)) >"$work/$1.edl"
  "$work/cut_reels" 24 "$work/$1.edl" "$work/$1.alone" --longest 28800 >/dev/null
}

add_episode CALLE 45
add_episode COCINA 45
[ "$(echo $(ls -A "$work/CALLE.alone"))" = 'reel-1.edl reel-2.edl reel-3.edl' ]
for _ in $(seq 300); do
  race "$work/new" CALLE COCINA
  mkdir "$work/empty"
  race "$work/empty" CALLE COCINA
done

# Six runs with 1 to 32 reels each, so that a loser's reels may outnumber the winner's. They start
# in a drawn order, and the folders above theirs may be new too.
for minutes in 5 25 45 100 300 640; do add_episode "E$minutes" "$minutes"; done
for _ in $(seq 50); do
  order=$(shuf -e E5 E25 E45 E100 E300 E640)
  race "$work/season/episode/reels" $order
  rmdir "$work/season/episode" "$work/season"
  mkdir "$work/empty"
  race "$work/empty" $order
done

# A day at 60, with 100,000 slow shots that overlap. Half of them are always partway through a
# frame, so a boundary has to move all the way to the episode's start or end.
awk 'BEGIN {
  for (number = 1; number <= 100000; number++) {
    printf "%d T V C 00:00:00:00 00:00:00:00 00:00:00:0%d 23:59:59:00\n", number, 1 - number % 2
    print "M2 T 030.0 00:00:00:00"
  }
}' >"$work/slow.edl"
"$work/cut_reels" 60 "$work/slow.edl" "$work/slow" 11:00:00:00 13:00:00:00 >"$work/printed"
grep -v '^overlap' "$work/printed" >"$work/moved"
diff - "$work/moved" <<'END'
reel-1.edl: 00:00:00:00 to 00:00:00:00, empty
reel-2.edl: 00:00:00:00 to 23:59:59:00, start moved from 11:00:00:00
reel-3.edl: 23:59:59:00 to 23:59:59:00, start moved from 13:00:00:00, empty
END
[ "$(grep -c '^M2 ' "$work/slow/reel-2.edl")" = 100000 ]

# An event for every frame of a drop-frame day, numbered by counting. The reels have to hold the
# same lines, with no gap or overlap reported.
awk 'BEGIN {
  for (minute = 0; minute < 24 * 60; minute++)
    for (second = 0; second < 60; second++)
      for (frame = (second == 0 && minute % 10 ? 2 : 0); frame < 30; frame++) {
        now = sprintf("%02d:%02d:%02d;%02d", minute / 60, minute % 60, second, frame)
        if (last) printf "%03d T V C %s %s %s %s\n", ++number, last, now, last, now
        last = now
      }
}' >"$work/day.edl"
"$work/cut_reels" 30 "$work/day.edl" "$work/day" '08:00:00;00' '16:01:00;02' >"$work/printed"
diff - "$work/printed" <<'END'
reel-1.edl: 00:00:00;00 to 08:00:00;00
reel-2.edl: 08:00:00;00 to 16:01:00;02
reel-3.edl: 16:01:00;02 to 23:59:59;29
END
grep -h '^[0-9]' "$work"/day/reel-[123].edl | tr -d '\r' | tr -s ' ' | cmp - "$work/day.edl"

# So do 8,991 reels of at most 288 frames.
"$work/cut_reels" 30 "$work/day.edl" "$work/short" --longest 288 >"$work/printed"
[ "$(wc -l <"$work/printed")" -eq 8991 ]
cut -d: -f1 "$work/printed" | (cd "$work/short" && xargs grep -h '^[0-9]') |
  tr -d '\r' | tr -s ' ' | cmp - "$work/day.edl"

# One event for that whole day, with a marker on each frame and a source table at its end. Each
# marker has to be in the reel that has its frame, and each reel has to have the table.
awk '{ print "* LOC: " $5 " RED" }' "$work/day.edl" >"$work/markers"
{
  echo '001 T V C 00:00:00;00 23:59:59;29 00:00:00;00 23:59:59;29'
  cat "$work/markers"
  echo '>>> SOURCE T TODO_EL_DIA 060a2b'
} >"$work/marked.edl"
"$work/cut_reels" 30 "$work/marked.edl" "$work/marked" '08:00:00;00' '16:01:00;02' >/dev/null
grep -h '^\* LOC:' "$work"/marked/reel-[123].edl | tr -d '\r' | cmp - "$work/markers"
grep -m1 '^\* LOC:' "$work/marked/reel-2.edl" | grep -q ' 08:00:00;00 '
grep -m1 '^\* LOC:' "$work/marked/reel-3.edl" | grep -q ' 16:01:00;02 '
[ "$(grep -l '^>>> SOURCE T ' "$work"/marked/reel-[123].edl | wc -l)" -eq 3 ]
