# Notes

## Open questions
1. **A late upload that ties.** The spec gives equal times to the lower station number, and also lets a late upload move a credit only to an *earlier* time. Both can't hold when the lower station uploads second. Here the tie rule wins: the credit moves, and its time stays the same. Otherwise a slow link, or the order of decoding, would decide who holds it.
2. **What a raw capture is.** The spec gives no format. Here it's the receiver's demodulated bytes, as stamped and checksummed records, and not audio or I/Q samples.
3. **What makes a frame unique.** Here it's the satellite and the frame's bytes. So a beacon that never changes is one frame, however many passes repeat it.
4. **What a pass is.** Here it's one station's recording, so two stations under the same overflight have a pass each, and share frames.
5. **Whether stations can be trusted.** Anyone may join, and a station's stamps and offset are taken at its word. A wrong or dishonest offset can win credits, and since a credit never moves to a later time, nothing takes them back. A newcomer can download any capture, upload it with an offset of -2^52, and hold all of its credits for good. The alternatives are to approve stations, to refuse times far from the upload's, or to let someone strike out a pass.
6. **How much one operator may store.** Quotas are per station, anyone may have 100 stations, and nothing is deleted. So one account can fill the server, and everyone's uploads are then refused until it's given more room. Each pass takes about 700 bytes of memory, so 290,000 empty uploads filled 256 MiB in 95 s. Decoded frames, which can take 15 times their capture's space on disk, and uploads that are still arriving count toward no quota. The alternatives are to approve operators, or to give each a quota.
7. **Whether turns are per station or per operator.** Here they're per station, as the spec says. With one operator's 100 stations all busy, another's 700 KB capture took 94 s to decode, where it takes 0.1 s alone.
8. **An upload that isn't a raw capture.** Any bytes are accepted and kept. So a recorder that compresses its capture gets 202, and a pass with no frames, and one that sends a form loses its last record. Only the pass's counts show it. The alternative is to refuse those with 415.

## What must always hold
1. Each unique frame is credited to exactly one reception: the one with the earliest corrected time, and of equal times, the lower station number.
2. A late upload never takes my credit with a later time, and never makes a credit disappear.
3. A corrected time is my station's time plus its offset, to the microsecond, and never overflows.
4. No frame is counted twice, even if its capture is uploaded or decoded twice. My score is the number of frames credited to me.
5. An upload that was acknowledged gets decoded, even after a crash, and another station's backlog doesn't hold it up.
6. Only my station's keys can upload as my station, and only I can make or revoke them.

## Other rules
- Stations are numbered from 1 in the order that they register. An operator may have 100.
- An upload is a repeat if its station, satellite, offset and bytes all match an earlier one. The same capture with another offset is a new pass, which can move credits earlier but not later.
- If one station hears a frame at the same time in two passes, the pass that's decoded first keeps the credit.
- A pass lists a frame once, at the earliest time that it heard it.
- Busy stations take turns, 16 KiB of capture at a time. More passes earn a station no more turns, but each of an operator's stations has its own.
- Credits count as they're decoded, before their pass is finished.
- Stations with equal credits share a rank, and are listed by number. One with none isn't listed.
- Nothing deletes an operator, a station, a pass or a frame. A station may store 64 GiB in a million captures.
- An upload may take hours. It's dropped after a minute of silence, or if it's under 16 KB a second while the server has no room for more requests. One that's cut off by a shutdown or a revoked key may get 504, and is safe to send again.
