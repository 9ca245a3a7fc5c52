#!/bin/sh
# Runs three full-size studies through the built package. The findings below are the plain
# backbone's, which takes about half a minute for each.
set -e
stet build bench/study.stet -o tmp/study-under-test
tmp/study-under-test 3 > tmp/study-findings.txt
diff tmp/study-findings.txt - <<'END'
49639 paths, Findings { refused: 409, delivered: 19998917, lost: 1083, moved: 121351, other_events: 116899, seen_protected: 4682277, digest: 10609780720309101888 }
46287 paths, Findings { refused: 4001, delivered: 19998345, lost: 1655, moved: 121459, other_events: 126605, seen_protected: 4343002, digest: 17523108336729922428 }
39099 paths, Findings { refused: 11295, delivered: 19998120, lost: 1880, moved: 92452, other_events: 91012, seen_protected: 3720993, digest: 16816964900208159943 }
END
