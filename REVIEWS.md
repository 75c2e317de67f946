# Reviews

## 2027-01-07, of 38c8e61
One bug was found. No wrong credit, lost pass or breach of access was.

### Bug: withdrawing passes that have long frames holds up every other station
**Input.** On a fresh server with default settings, Ann has 8 stations, Bob has one, and Sue is a steward. Each of Ann's stations uploads a capture of 4,040 records, each with its own random frame of 4,096 bytes, which is just under 16 MiB. Once those are `decoded`, Sue withdraws all 8. Meanwhile Bob uploads one short frame, waits until it's `decoded`, and repeats that.

**Right answer.** Bob's pass is decoded about as soon as it is while Ann's passes are being decoded, which is within 0.1 s. Rule 5 in NOTES.md says that "another station's backlog, of decoding or withdrawing, doesn't hold it up", and README.md says that a withdrawal "holds up no other station".

**What it did.** Bob's pass took over 20 s, in each of two runs. The withdrawals took 65 and 82 s, though decoding the same captures took 11 s. One core was fully busy, and the log kept saying that "a change by database.change ran for over a second, and no other change can run meanwhile". The wait grows with the stations and the frames' length, to two minutes here:

| Ann's passes, one for each station | Bob's median wait as they're decoded | As they're withdrawn | Time to decode them | To withdraw them |
|-|-|-|-|-|
| 1, of 4,040 frames of 4,096 bytes | 0.03 s | 1.1 s | 2 s | 3 s |
| 8, of 16,000 frames of 256 bytes | 0.05 s | 1.4 s | 6 s | 19 s |
| 8, of 16,000 frames of 1,024 bytes | 0.03 s | 4.9 s | 14 s | 70 s |
| 8, of 4,040 frames of 4,096 bytes | 0.03 s | 23 s | 10 s | 82 s |
| 50, of 2,000 frames of 4,096 bytes | 0.07 s | 122 s | 31 s | 241 s |

Even the 202 for Bob's upload took up to 2.7 s, with just one station withdrawing 8 such passes. Correcting the passes holds him up too: with a limit of 256 MiB, 16 of them from 8 stations made him wait up to 14 s. The last row is a tenth of one operator's daily allowance, and needs no steward, since Ann may withdraw her own. A million frames of 3 bytes held him up for no more than 0.2 s.

### For the owner to decide
Each of these is as the ticket, README.md or NOTES.md has it, but could hurt someone.
1. **A suspended station can still win every credit.** Station 3 uploaded a copy of station 1's 100,000 frames with an earlier offset, and was suspended at once. It had 969 credits then, and 100,000 when its decoding ended. A suspended station also went from 0 to 100,000 when its own operator withdrew another station's pass. These are the two open questions in NOTES.md.
2. **A suspension is easily sidestepped.** The same operator registered another station and uploaded the copy again, which took all 100,000 credits. One account may have 100 stations.
3. **Correcting the same pass twice leaves both corrections standing.** A pass with offset 0 was corrected to -500, and then the same id was corrected to -50. Both got 202, both new passes are `decoded`, and the credit stays at the time from -500. An operator who mends a slip by editing the last command keeps the wrong time, and nothing says so.
4. **Other wrappings lose frames, with a 202.** A capture of 100 frames gave 0 as zip, xz or base64, and 99 as tar. With base64, `damaged_records` was 0 too. A newline after the capture costs its last frame.
5. **Sending a capture again doesn't replace a file that's been lost.** With a pass's file deleted, its download got 503, as it should. The same upload then got 200, and the download still got 503.

### What else was tried
- Four callers at once uploading, correcting, withdrawing and suspending, with about 50 kills and restarts over 8 runs. The captures had ties, escapes, damage, and the largest frames, stamps and offsets. Every pass's frames and download, the credits, the ranks, and a sample of the receptions matched a separate model, in pages as small as 1.
- Captures of 16 MiB, decoded and then corrected, with and without a limit of 256 MiB: a million frames, the longest frames, all escapes, one frame a million times, and nothing but damage.
- Odd numbers, reasons, names, paths and cursors, reused idempotency keys, uploads that were cut off or chunked, and a capture inside a frame or sent twice over.
- Strangers and keys on operators' routes, 900 open streams, a capture's file cut short or changed, 20 uploads racing for the allowance, a backlog of thousands of small passes, and the older build's data.
- With 48 MiB, far less than README.md asks for, uploads began to fail at 30,000 passes, with 500, 503, 507 and a dropped connection. A suspension still worked. A full disk and a change of the clock weren't tried.

## 2027-01-07, of ca63c1b
No new bug was found. The code hasn't changed, so the one above is still open. This review looked where that one didn't.

### For the owner to decide
README.md or NOTES.md allows each of these, or names the gap, but they could hurt someone.
1. **A cheat's own backlog stalls a steward's withdrawal.** Ann's station took Bob's 100,000 credits with an early offset. With nothing else to do, Sue's withdrawal of that pass took 9 s. Ann did it again, and then sent 1,000 passes of 844 KB in 12 s, which is a fifth of her allowance. Sue suspended the station and withdrew the pass, and five minutes later Bob had only 9,000 of his credits back. A withdrawal gets no more of its station's turns than any other pass does.
2. **With 256 MiB, it isn't only the largest capture that's refused.** README.md gives that as the least memory, and warns of 507 for "the largest capture". One station sent captures of 16-byte frames, each after the last was decoded. From 2 million frames on, every one of 16 MB was refused. One of 12 MB was first refused at 5 million, and nearly all were past 11 million. At 17 million, so were one of 11 MB and one of 9 MB. Some got 503 and not 507. After a restart, one of 12 MB got in, and the next three didn't. None of 8 MB was refused, and with 384 MiB nothing was, up to 18 million frames.
3. **One operator with many stations slows everyone's decoding.** Bob's capture of 1 MB was decoded in 0.4 s on an idle server. It took 146 s once each of Ann's 100 stations had sent 100,000 short frames, which is about 5% of her allowance. Turns are per station, as NOTES.md says, though rule 5 reads as a stronger promise.
4. **A suspended station can still fill the disk.** It began 320 uploads of 16 MiB, stopped just short of the end of each, and sent a byte every 30 s. That took 5 GB in 11 s, which is more than a day's allowance, and held it until the connections were closed 150 s later. The 403 comes only when an upload ends.
5. **A full disk stops a steward's withdrawal.** On a simulated full disk, a withdrawal got 507, though a login, a suspension and revoking a key all worked. So the cheat keeps the credits until there's room. A repeat of a saved upload got 507 too, and not its 200.

### What else was tried
- In simulation, with and without a kill: a disk that filled during decoding, and a clock set back by 30 s, an hour or two days, or forward by two days. Every acknowledged pass was finished.
- Reading, withdrawing and correcting in a pool of 17 million frames. With frames of up to 64 bytes, another station waited about a second at most.
- 150,000 passes in the memory that README.md gives for them, with kills, 130,000 corrections by one station, and 105,000 idempotency keys from one operator. Decoded frames took up to 12 times their captures' space.
- The first start on the older build's data, with 200,000 receptions, and with the longest frames.
- Joining under a steward's name or email address, or one that looks like it. None got a steward's rights.
- 1,000 live streams, stalled downloads or stalled uploads at once, with 256 MiB. Another operator could still log in, upload and download, except that a 16 MiB upload got 503 during the downloads.
- Live pages that read again at each event, through a rival's upload, a correction, a withdrawal and a logout. Slow and resumed downloads, and uploads in chunks of 1 byte.
- Two servers on one folder, a folder reached through a link, and each of the store's files cut short or removed. A damaged table stops the start, and so does a journal that lost writes after a clean stop. One that's cut short after a kill starts with the passes that are left, and logs only a torn line.
