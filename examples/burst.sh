#!/bin/sh
# Goes over the default budget of 100 live processes, but only briefly.
for _ in $(seq 120); do
  sleep 0.4 &
done
wait
echo "all done"
