#!/bin/sh
# Fails if the search wastes much time on studies of many readers.
exec sh bench/run.sh crowds
