#!/bin/sh
# Runs full-size studies through the built package: three without ducts, and one with 300. The
# findings below are the plain backbone's, which takes about half a minute for each of the three,
# and over an hour with ducts.
set -e
stet build bench/study.stet -o tmp/study-under-test
tmp/study-under-test 3 > tmp/study-findings.txt
diff tmp/study-findings.txt - <<'END'
49639 paths, Findings { refused: 417, delivered: 19998647, lost: 1353, moved: 128175, other_events: 122966, seen_protected: 4682765, digest: 8102309618448837248 }
46287 paths, Findings { refused: 3983, delivered: 19998608, lost: 1392, moved: 115732, other_events: 119293, seen_protected: 4341000, digest: 6414484610930582998 }
39099 paths, Findings { refused: 11227, delivered: 19999129, lost: 871, moved: 97651, other_events: 95464, seen_protected: 3735208, digest: 5474034287146617592 }
END
tmp/study-under-test 1 300 > tmp/study-findings.txt
diff tmp/study-findings.txt - <<'END'
42069 paths, Findings { refused: 9486, delivered: 19990926, lost: 9074, moved: 249587, other_events: 1558232, seen_protected: 3443148, digest: 3002554271395728842 }
END
