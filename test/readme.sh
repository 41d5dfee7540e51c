#!/bin/sh
# Runs each of README.md's commands through $PROGRAM, which should print the block that follows it.
set -eu
top=$(dirname "$0")/..

# Writes 1.arguments and 1.expected for the first command, and so on.
awk '
  sub(/^    tmp\/outages /, "") { count++; is_command = 1; is_awaited = 1 }
  is_command { is_command = sub(/\\$/, ""); print > (count ".arguments"); next }
  is_report && /^```$/ { is_report = 0 }
  is_report { print > (count ".expected") }
  is_awaited && /^```text$/ { is_report = 1; is_awaited = 0 }
' "$top/README.md"

for file in *.arguments; do
  arguments=$(cat "$file")
  (cd "$top" && "$PROGRAM" $arguments) > out
  diff "${file%.arguments}.expected" out
done
