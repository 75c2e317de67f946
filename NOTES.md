# Notes

## Open questions
- **Should a steward's withdrawal go ahead of an operator's own?** Today it doesn't. The ticket gives an operator's withdrawals half of their turns, and doesn't say how those are shared, so they go round by station and then by pass. A cheat who has 1,000 decoded passes can withdraw them all, and the steward's withdrawal then gets 1 in 2,000 of the cheat's turns until they're done.

## What must always hold
1. Each unique frame is credited to exactly one reception: the one with the earliest corrected time, and of equal times, the lower station number.
2. A late upload never takes my credit with a later time, and never makes a credit disappear. Only withdrawing the pass that holds it may move it later, or end it.
3. A corrected time is my station's time plus its offset, to the microsecond, and never overflows.
4. No frame is counted twice, even if its capture is uploaded or decoded twice. My score is the number of frames credited to me.
5. An upload that was acknowledged gets decoded, even after a crash, unless it's withdrawn. Another operator's work doesn't hold it up, however many stations they have or however long their frames are, and nor does the backlog of another of my stations.
6. Only my station's keys can upload as my station, and only I can make or revoke them. Only my own correction adds a pass to my station without a key.
7. A pass is saved with exactly the bytes that my recorder sent, and so is its correction.
8. A refused upload, withdrawal or correction changes no pass, credit or score.
9. My new passes in one UTC day, including corrections, never exceed my allowance, even when my stations upload at once, and nobody else's uploads use it.
10. Once the work finishes, even across crashes, every frame's credited station and time, and every score, is as if the withdrawn passes had never been uploaded.
11. Only I or a steward can withdraw my pass, and only I can correct it.
12. A correction happens whole or not at all.
13. A withdrawn pass stays withdrawn, and keeps its first `withdrawal`.
14. Only a steward can suspend or reinstate my station.
15. No pass is added to a station while it's suspended.
16. Correcting a withdrawn pass never adds a pass while another of that station, satellite and capture still stands.
17. My unfinished uploads never come to more than 512 MiB, and nobody else's count toward that.

## Other rules
- A late upload that ties goes to the lower station. The credit moves, and its time stays the same.
- A raw capture is the receiver's demodulated bytes, in README.md's format, and not audio or I/Q samples.
- A frame is unique by its satellite and its bytes. So a beacon that never changes is one frame, however many passes repeat it.
- A pass is one station's recording, so two stations under the same overflight have a pass each, and share frames.
- Stations are numbered from 1 in the order that they register. An operator may have 100.
- An upload is a repeat if its station, satellite, offset and bytes all match an earlier one. The same capture with another offset is a new pass, which can move credits earlier but not later.
- A wrapped capture is refused even if it repeats a pass that's already saved. A Content-Encoding is read as a list, in any letter case, so one that's empty or only says `identity` is accepted.
- If one station hears a frame at the same time in two passes, the pass that's decoded first keeps the credit, even if the other is listed first among the frame's receptions.
- A pass lists a frame once, at the earliest time that it heard it.
- Busy operators take turns, each of which decodes 16 KiB of capture, or withdraws or corrects up to 1,000 receptions, and about 16 KiB of their frames. More stations or passes earn an operator no more of them. While an operator has both kinds of work, every other one of their turns goes to withdrawing, and the rest to decoding, which includes corrections. The stations that have work of one kind share its turns equally, and a station's passes share its own. On a slow disk, one operator may get up to twice another's turns.
- A pass whose turn fails, as when the disk can't be read, misses that turn, which costs its operator about a second. It's tried again at each of its later turns.
- Credits count as they're decoded, before their pass is finished.
- Stations with equal credits share a rank, and are listed by number. One with none isn't listed.
- While a pass is `withdrawing`, the receptions that it has left are still listed, and can hold or be handed a credit. One that has no frames is `withdrawn` at once.
- A withdrawn pass keeps the count of damaged records that it had when its decoding stopped.
- A correction's `reason` goes in the old pass's `withdrawal`, unless that already has one. A correction that gets 200 doesn't change the `corrects` of the pass that it names.
- A correction's frames appear as the pass that was first uploaded gives them up, so it's `decoding` until that one is `withdrawn`.
- A bad field gets its 400 before a pass, or a station to suspend, is looked for, so before any 404 or 403. But a path whose station isn't a whole number gets 404 first.
- An upload is judged by whether its station is suspended when it's saved, and not when it began. One that's malformed, too large or wrapped still gets its 400, 413 or 415.
- A suspension only refuses new passes. A saved pass is still decoded and wins its credits, and a suspended station can be handed one.
- A steward may suspend or reinstate their own station. Reinstating keeps no record of the suspension. Both still work when the store is too full for uploads, while its small reserve lasts.
- STEWARDS is read when the server starts. Spaces around a name, and empty names, are ignored. A name that has a comma can't be listed.
- Nothing deletes an operator, a station or a pass. A station may store 64 GiB in a million captures. A correction counts its capture again, though the two passes share one file.
- Passes that were saved before there was a daily allowance don't count toward it.
- If the allowance is lowered, what's been used that day still counts. An operator who is then past either limit can save no new pass, even an empty one.
- If the server's clock is set back by up to a minute, the day doesn't go back with it. If it's set further back, an earlier day has what was left of its allowance.
- The Retry-After of `too_many_uploads` is always 10 seconds, since nobody knows when another upload will end.
- An upload may take hours. It's dropped after a minute of silence, or if it's under 16 KB a second while the server has no room for more requests. One that's cut off by a shutdown or a revoked key may get 504, and one that's damaged as it waits on disk gets 503. Either is safe to send again.
