#!/usr/bin/env python3
# Starts children, and never waits for them.
import os
import time

for _ in range(200):
    if os.fork() == 0:
        os._exit(0)
    time.sleep(0.01)
time.sleep(30)
