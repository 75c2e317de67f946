# Reviews

## 2027-01-07, of 38c8e61
One bug was found. No wrong credit, lost pass or breach of access was.

### Bug: withdrawing passes that have long frames holds up every other station
**Input.** On a fresh server with default settings, Ann has 8 stations, Bob has one, and Sue is a steward. Each of Ann's stations uploads a capture of 4,040 records, each with its own random frame of 4,096 bytes, which is just under 16 MiB. Once those are `decoded`, Sue withdraws all 8. Meanwhile Bob uploads one short frame, waits until it's `decoded`, and repeats that.

**Right answer.** Bob's pass is decoded about as soon as it is while Ann's passes are being decoded, which is within 0.1 s. Rule 5 in NOTES.md says that "another station's backlog, of decoding or withdrawing, doesn't hold it up", and README.md says that a withdrawal "holds up no other station".

**What it did.** Bob's pass took over 20 s, in each of two runs. The withdrawals took 65 and 82 s, though decoding the same captures took 11 s. One core was fully busy, and the log kept saying that "a change by database.change ran for over a second, and no other change can run meanwhile". The wait grows with the stations and the frames' length, to two minutes here:

| Ann's passes, one for each station | Bob's median wait as they're decoded | As they're withdrawn | Time to decode them | To withdraw them |
|-|-|-|-|-|
| 1, of 4,040 frames of 4,096 bytes | 0.03 s | 1.1 s | 2 s | 3 s |
| 8, of 16,000 frames of 256 bytes | 0.05 s | 1.4 s | 6 s | 19 s |
| 8, of 16,000 frames of 1,024 bytes | 0.03 s | 4.9 s | 14 s | 70 s |
| 8, of 4,040 frames of 4,096 bytes | 0.03 s | 23 s | 10 s | 82 s |
| 50, of 2,000 frames of 4,096 bytes | 0.07 s | 122 s | 31 s | 241 s |

Even the 202 for Bob's upload took up to 2.7 s, with just one station withdrawing 8 such passes. Correcting the passes holds him up too: with a limit of 256 MiB, 16 of them from 8 stations made him wait up to 14 s. The last row is a tenth of one operator's daily allowance, and needs no steward, since Ann may withdraw her own. A million frames of 3 bytes held him up for no more than 0.2 s.

### For the owner to decide
Each of these is as the ticket, README.md or NOTES.md has it, but could hurt someone.
1. **A suspended station can still win every credit.** Station 3 uploaded a copy of station 1's 100,000 frames with an earlier offset, and was suspended at once. It had 969 credits then, and 100,000 when its decoding ended. A suspended station also went from 0 to 100,000 when its own operator withdrew another station's pass. These are the two open questions in NOTES.md.
2. **A suspension is easily sidestepped.** The same operator registered another station and uploaded the copy again, which took all 100,000 credits. One account may have 100 stations.
3. **Correcting the same pass twice leaves both corrections standing.** A pass with offset 0 was corrected to -500, and then the same id was corrected to -50. Both got 202, both new passes are `decoded`, and the credit stays at the time from -500. An operator who mends a slip by editing the last command keeps the wrong time, and nothing says so.
4. **Other wrappings lose frames, with a 202.** A capture of 100 frames gave 0 as zip, xz or base64, and 99 as tar. With base64, `damaged_records` was 0 too. A newline after the capture costs its last frame.
5. **Sending a capture again doesn't replace a file that's been lost.** With a pass's file deleted, its download got 503, as it should. The same upload then got 200, and the download still got 503.

### What else was tried
- Four callers at once uploading, correcting, withdrawing and suspending, with about 50 kills and restarts over 8 runs. The captures had ties, escapes, damage, and the largest frames, stamps and offsets. Every pass's frames and download, the credits, the ranks, and a sample of the receptions matched a separate model, in pages as small as 1.
- Captures of 16 MiB, decoded and then corrected, with and without a limit of 256 MiB: a million frames, the longest frames, all escapes, one frame a million times, and nothing but damage.
- Odd numbers, reasons, names, paths and cursors, reused idempotency keys, uploads that were cut off or chunked, and a capture inside a frame or sent twice over.
- Strangers and keys on operators' routes, 900 open streams, a capture's file cut short or changed, 20 uploads racing for the allowance, a backlog of thousands of small passes, and the older build's data.
- With 48 MiB, far less than README.md asks for, uploads began to fail at 30,000 passes, with 500, 503, 507 and a dropped connection. A suspension still worked. A full disk and a change of the clock weren't tried.
