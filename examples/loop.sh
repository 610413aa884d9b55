#!/bin/sh
# Launches workers much faster than they finish.
for _ in $(seq 500); do
  sleep 30 &
done
wait
