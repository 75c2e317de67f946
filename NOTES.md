# Notes

## What must always hold
1. Each unique frame is credited to exactly one reception: the one with the earliest corrected time, and of equal times, the lower station number. So a late upload takes my credit only with an earlier time, or with the same time from a lower station. Only withdrawing the pass that holds a credit may move it later, or end it.
2. A corrected time is my station's time plus its offset, to the microsecond, and never overflows.
3. No frame is counted twice, even if its capture is uploaded or decoded twice. My score is the number of frames credited to me.
4. An upload that was acknowledged gets decoded, even after a crash, unless it's withdrawn. Another operator's work doesn't hold it up, however many stations they have or however long their frames are, and nor does the backlog of another of my stations.
5. Only my station's keys, or my own correction, add a pass to my station, and neither does while it's suspended.
6. Only I can make or revoke my station's keys, or correct its passes. Only I or a steward can withdraw them, and only a steward can suspend or reinstate it.
7. A pass is saved with exactly the bytes that my recorder sent, and so is its correction.
8. A correction happens whole or not at all, and a refused upload, withdrawal or correction changes no pass, credit or score.
9. A withdrawn pass stays withdrawn, and keeps its first `withdrawal`. Once the work finishes, even across crashes, every frame's credited station and time, and every score, is as if the withdrawn passes had never been uploaded.
10. Correcting a withdrawn pass never adds a pass while another of that station, satellite and capture still stands.
11. My new passes in one UTC day, including corrections, never exceed my allowance, even when my stations upload at once. My unfinished uploads never come to more than 512 MiB. Nobody else's uploads count toward either.

## Other rules

### Passes and credits
- A frame is unique by its satellite and its bytes. So a beacon that never changes is one frame, however many passes repeat it. A pass lists it once, at the earliest time that it heard it.
- If one station hears a frame at the same time in two passes, the pass that decodes it first keeps the credit, even if the other is listed first among the frame's receptions.
- Credits count as they're decoded, before their pass is finished.
- Stations are numbered from 1 in the order that they register. On the leaderboard, those with equal credits share a rank and are listed by number, and one with none isn't listed.
- Nothing deletes an operator, a station or a pass.

### Uploads
- An upload is a repeat if its station, satellite, offset and bytes all match an earlier one. The same capture with another offset is a new pass.
- An upload that's malformed, too large or wrapped gets its 400, 413 or 415 even if it's a repeat or its station is suspended. A Content-Encoding is read as a list, in any letter case, so one that's empty or only says `identity` is accepted.
- An upload may take hours. It's dropped after a minute of silence, or if it's under 16 KB a second while the server has no room for more requests. One that's cut off by a shutdown or a revoked key may get 504. That's safe to send again, and so is one that gets 503.
- The Retry-After of `too_many_uploads` is always 10 seconds, since nobody knows when another upload will end.
- A station may store 64 GiB in a million captures. A correction counts its capture again, though the two passes share one file.
- Passes that were saved before there was a daily allowance don't count toward it. If it's lowered, what's been used that day still counts, and an operator who is then past either limit can save no new pass, even an empty one.
- If the server's clock is set back by up to a minute, the allowance's day doesn't go back with it. If it's set further back, an earlier day has what was left of its allowance.

### Turns
- A turn that withdraws or corrects handles up to 1,000 receptions, and about 16 KiB of their frames.
- A station's passes share its turns at each kind of work equally. On a slow disk, one operator may get up to twice another's turns.
- A pass whose turn fails, as when the disk can't be read, misses that turn, which costs its operator about a second. It's tried again at each of its later turns.

### Withdrawing, correcting and suspending
- While a pass is `withdrawing`, the receptions that it has left are still listed, and can hold or be handed a credit. One that has no frames is `withdrawn` at once. It keeps the count of damaged records that it had when its decoding stopped.
- A correction's `reason` goes in the old pass's `withdrawal`, unless that already has one. A correction that gets 200 doesn't change the `corrects` of the pass that it names.
- A correction's frames appear as the pass that was first uploaded gives them up, so it's `decoding` until that one is `withdrawn`.
- A bad field gets its 400 before a pass, or a station to suspend, is looked for, so before any 404 or 403. But a path whose station isn't a whole number gets 404 first.
- An upload that began while its station was suspended is accepted if the station has been reinstated by the time that it's saved.
- A steward may suspend or reinstate their own station. Reinstating keeps no record of the suspension. Both work when the store is too full for uploads, while its small reserve lasts.
- `STEWARDS` is read when the server starts. Spaces around a name, and empty names, are ignored. A name that has a comma can't be listed.
