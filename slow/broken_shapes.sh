#!/bin/sh
# Like test/broken.sh, for other shapes of plan. Run it in an empty folder, with PROGRAM set.
# The checksums are of the slow code's reports at commit c82b1fb, and expect_quick, in
# test/helpers.sh, says when they may change.
set -eu
. "$(dirname "$0")/../test/helpers.sh"

# The widest options come last, or all are as wide.
broken_plan 3 20 40
expect_quick 10 '2602078858 161945'
broken_plan 20 20 20 20
expect_quick 10 '928853838 120053'
broken_plan $(yes 6 | head -30)
expect_quick 10 '1352961672 267883'

# There are so few launches that the follow-ups have to repeat them.
broken_plan 40 20
expect_quick 10 '1101687000 100459'
broken_plan 30 20 2
expect_quick 10 '1240343509 121013'

# Forbidden pairs leave some suspects with fewer launches than others.
broken_plan 30 20 3
seq -f 'forbid o2=%g o3=1' 8 >> plan
expect_quick 10 '3071884246 121549'
broken_plan $(yes 2 | head -80)
for i in $(seq 79); do echo "forbid o$i=1 o$((i + 1))=1"; done >> plan
expect_quick 10 '4269843351 215778'
