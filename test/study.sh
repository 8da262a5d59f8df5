#!/bin/sh
# Fails if a large study takes much longer than its texts do.
exec sh bench/run.sh study
