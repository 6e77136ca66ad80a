#!/bin/sh
# A bill that couldn't be written mustn't look like a success, or come with its warning.
if ! test -w /dev/full; then
  echo "there's no /dev/full to write to" > "$SKIP_FILE"
  exit 0
fi

printf 'box A 010182 X\nbox UNCOVERED 010102 X\n' > plan
echo 'calls X' | cat - plan > voyage
for command in 'count plan --port X' 'compare plan --port X' 'voyage voyage' make trial; do
  "$PROGRAM" $command > /dev/full 2> message
  test $? -eq 2 && grep -q '^restows: ' message && ! grep -q warning message || exit 1
done
