#!/bin/sh
# Runs three full-size studies through the built package. The findings below are the plain
# backbone's, which takes about half a minute for each.
set -e
stet build bench/study.stet -o tmp/study-under-test
tmp/study-under-test 3 > tmp/study-findings.txt
diff tmp/study-findings.txt - <<'END'
49639 paths, Findings { refused: 391, delivered: 19998836, lost: 1164, moved: 123823, other_events: 119757, seen_protected: 4705710, digest: 9844849834223706327 }
46287 paths, Findings { refused: 3996, delivered: 19998405, lost: 1595, moved: 115251, other_events: 118007, seen_protected: 4339671, digest: 12868039303164322104 }
39099 paths, Findings { refused: 11270, delivered: 19998281, lost: 1719, moved: 88001, other_events: 87378, seen_protected: 3725775, digest: 912581246769955839 }
END
