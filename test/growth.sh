#!/bin/sh
# Fails if the time to compare grows much faster than the input does.
exec sh bench/run.sh growth
