#!/bin/sh
# The built program, $PROGRAM, exits with 3 and says why if its report can't be written.
if [ ! -c /dev/full ]; then echo "there's no /dev/full" > "$SKIP_FILE"; exit 0; fi

message=$(echo "area shop people=1" | "$PROGRAM" - 2>&1 > /dev/full)
[ $? -eq 3 ] && echo "$message" | grep -q "^upstreet: the output is incomplete: "
