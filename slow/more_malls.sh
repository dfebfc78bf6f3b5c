#!/bin/sh
# Times more districts than the gate has time for, and with steps of 1 s. It takes some minutes.
# Set PROGRAM to the built program's path.
set -e
cd "$(dirname "$0")/../test"
./long_malls.py 1
./drawn_malls.py 24 5
./drawn_malls.py 8 1
