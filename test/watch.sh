#!/bin/sh
# Runs the built watcher against the kernel's own events, with the ways that real programs save.
set -eu

# Waits up to twenty seconds for a file to have a line that matches.
wait_for() {
  for _ in $(seq 200); do
    if grep -qs -- "$2" "$1"; then return; fi
    sleep 0.1
  done
  echo "expected '$2' in $1, but got: $(cat "$1")"
  exit 1
}

# Compares all the news so far, without its details and times, with these lines.
expect_news() {
  printf '%s\n' "$@" > expected
  sed -E 's/:.*\[/ [/; s/, [^,]*Z\]$/]/' out | diff expected -
}

mkdir car
printf 'line-height 10\nspace..~ 10\n' > car/sans.font
printf 'box top 50x10 sans\nshow oil\n[end]\n' > car/cluster.layout
printf 'oil = Oil low\n[end]\n' > car/en.messages
printf 'fallback en\n[end]\n' > car/de.messages

"$PROGRAM" watch --grace 8s car > out 2> err &
watcher=$!
trap 'kill $watcher 2> /dev/null || true' EXIT

# The first check waits for the font's last line.
wait_for err '^sans.font: line 3: .*; the first check is waiting$'
test ! -s out
test ! -e car/fit-report/history
printf '[end]\n' >> car/sans.font
wait_for err '^watching: 2 problems'
set -- 'broken  de cluster/top oil [first check]' 'broken  en cluster/top oil [first check]'
expect_news "$@"

# An editor moves the file aside, and writes the new one slowly.
mv car/en.messages car/en.messages~
wait_for err "en.messages: it's missing"
printf 'oil = Oil\n' > car/en.messages
wait_for err "en.messages: line 2: the last line isn't"
expect_news "$@"
printf '[end]\n' >> car/en.messages
wait_for err '^save 1, en.messages'
set -- "$@" 'fixed   de cluster/top oil [save 1, en.messages]'
set -- "$@" 'fixed   en cluster/top oil [save 1, en.messages]'
expect_news "$@"

# Another overwrites it in place. Halfway through, it parses, with a box that nobody meant.
exec 3<> car/cluster.layout
printf 'box top 0' >&3
wait_for err "cluster.layout: it's still being written"
printf '50x10 sans\nshow oil\n[end]\n' >&3
exec 3>&-
wait_for err '^save 2, cluster.layout.*rechecked 0 '
expect_news "$@"

# The kernel reports nothing to this folder about a write through a link in another.
ln car/de.messages elsewhere
printf 'oil = Oelstand\n[end]\n' > elsewhere
wait_for err '^save 3, de.messages'
set -- "$@" 'broken  de cluster/top oil [save 3, de.messages]'
expect_news "$@"

# A new file is renamed into place, with the size and the time of the old one.
printf 'line-height 10\nspace..~ 05\n[end]\n' > car/.new
touch -r car/sans.font car/.new
mv car/.new car/sans.font
wait_for err '^save 4, sans.font'
set -- "$@" 'fixed   de cluster/top oil [save 4, sans.font]'
expect_news "$@"

rm car/de.messages
wait_for err '^save 5, de.messages deleted'
grep -qx '# 0 problems in 1 combination' car/fit-report/problems.txt

# The watcher stops if its folder goes, and doesn't take the files for deleted.
mv car moved
status=0
wait $watcher || status=$?
trap - EXIT
test $status = 2
expect_news "$@"
