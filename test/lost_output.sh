#!/bin/sh
# A report that can't be written mustn't pass for a finished one.
if [ ! -w /dev/full ]; then
  echo "there's no /dev/full" > "$SKIP_FILE"
  exit 0
fi

echo site,start,count > empty.csv
"$PROGRAM" days empty.csv > /dev/full 2> errors.txt
code=$?
cat errors.txt
[ "$code" = 3 ] && grep -q "^aadt: the output is incomplete" errors.txt
