#!/bin/sh
# If every launch fails, choosing the follow-ups still only takes seconds. The checksums are of
# the slow code's reports at commit faa444b, and expect_quick says when they may change.
set -eu
. "$(dirname "$0")/helpers.sh"

broken_plan $(yes 2 | head -100)
expect_quick 30 '2102674044 317419'
broken_plan 60 30 3
expect_quick 60 '1106451732 362849'
