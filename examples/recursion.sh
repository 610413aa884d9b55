#!/bin/sh
# Calls itself and waits, with a base case that's much too far away.
[ "${1:-1}" -lt 200 ] || exec sleep 30
sleep 0.02
"$0" $((${1:-1} + 1))
echo "back in level ${1:-1}"
