#!/bin/sh
# Plans each kitchen in a folder with its own run of $PROGRAM. To compare two builds:
#
#     bench/kitchens.py tmp/batch
#     stet profile tmp/old tmp/main --command 'bench/batch.sh tmp/batch'
for file in "$1"/*; do
  "$PROGRAM" "$file" || [ $? = 1 ] || exit 2
done
