#!/bin/sh
# Tests the output and exit codes of the built program's check command. It runs in an empty folder.
set -eu

# Checks the folder, saves what's printed in the files out and err, and compares the exit code.
expect_exit() {
  code=0
  "$PROGRAM" check car > out 2> err || code=$?
  [ "$code" = "$1" ] || { echo "expected exit code $1, but got $code: $(cat err)"; exit 1; }
}

mkdir car
printf 'line-height 10\nspace..~ 10\n[end]\n' > car/sans.font
printf 'box top 50x10 sans\nshow oil\n[end]\n' > car/cluster.layout
printf 'oil = Oil\n[end]\n' > car/en.messages
expect_exit 0

printf 'oil = Öl\n[end]\n' > car/de.messages
expect_exit 1
echo 'de cluster/top oil: missing letter Ö (U+00D6) in sans' | diff - out

# A named pipe is refused, and not waited for.
mkfifo car/fr.messages
expect_exit 2
grep -q '^fr.messages: ' err
rm car/fr.messages

# A file that's open for writing is refused, even if it's reached through a link.
mkdir car/fonts
mv car/sans.font car/fonts/v1
ln -s fonts/v1 car/sans.font
expect_exit 1
exec 3<> car/fonts/v1
expect_exit 2
grep -qx "sans.font: it's still being written" err
exec 3>&-
