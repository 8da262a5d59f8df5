#!/bin/sh
# Fails if joining a million spans is slow, or leaves the wrong number.
exec sh bench/run.sh joining
