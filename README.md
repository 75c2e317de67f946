# Volunteer pass decode service

Amateur ground stations upload their recordings of satellite passes. The service decodes them in the background, credits each unique frame to the station that heard it first by corrected time, and keeps a live leaderboard. NOTES.md has the open questions.

## Running it

    stet build && tmp/main

It listens on `HOST` and `PORT` (127.0.0.1:8080), and keeps its data in the folder `DATA` (data/). Once it's deployed, set `HOSTS` to the names that it answers to.

Join, register a station, and make a key for its recorder. TOKEN, KEY and PASS stand for the `token`, `key` and `id` in the replies.

    curl 127.0.0.1:8080/join --json '{"name": "ann", "password": "a long password"}'
    curl 127.0.0.1:8080/stations -H 'Authorization: Bearer TOKEN' --json '{"name": "Hilltop"}'
    curl 127.0.0.1:8080/stations/1/keys -H 'Authorization: Bearer TOKEN' --json '{"label": "shed", "password": "a long password"}'

Upload a capture of one frame from a clock that's 1.5 ms fast, and see who holds its credit:

    echo wAAGZRcomIAAaGVsbG+50Hcf | base64 -d > /tmp/pass.capture
    curl '127.0.0.1:8080/passes?satellite=25544&clock_offset_us=-1500' -H 'Authorization: Bearer KEY' --data-binary @/tmp/pass.capture
    curl 127.0.0.1:8080/passes/PASS/frames -H 'Authorization: Bearer TOKEN'
    curl 127.0.0.1:8080/leaderboard
    curl -N 127.0.0.1:8080/leaderboard/live

## Routes

| Route | Who | What it does |
|-|-|-|
| `POST /join`, `POST /login` | anyone | Takes `name` and `password`, and returns an operator's `token` |
| `POST /logout` | operator | Ends the session |
| `POST /stations`, `GET /stations` | operator | Registers a station by `name`, or lists their own |
| `POST`, `GET /stations/:number/keys` | its operator | Makes a recorder's key from `label` and `password`, or lists the keys |
| `DELETE /stations/:number/keys/:id` | its operator | Revokes a key |
| `POST /passes?satellite=&clock_offset_us=` | recorder | Uploads a capture of up to 16 MiB. Returns the pass's `id` with 202, or with 200 if it's a repeat |
| `GET /passes?satellite=&station=` | operator | Lists passes, latest upload first. Both filters are optional |
| `GET /passes/:id` | operator | Shows a pass, whose `status` is `decoding` or `decoded` |
| `GET /passes/:id/frames` | operator | Lists its frames in the order heard, each with who holds its `credit` |
| `GET /passes/:id/capture` | operator | Downloads the raw capture |
| `GET /passes/:id/live` | operator | Sends a server-sent event, `changed`, when the pass or its credits may have changed |
| `GET /leaderboard` | anyone | Ranks the stations by their credits |
| `GET /leaderboard/live` | anyone | Sends `changed` when the leaderboard may have changed |

The lists of passes and frames, and the leaderboard, take `limit` (50, up to 200) and `from`, which is the last page's `next`. `satellite` is a NORAD catalog number. Times that end in `_us` are microseconds, and `heard_at_us` counts from 1970 (UTC). `clock_offset_us` is *added* to the station's stamps, and is at most 2^52 either way.

## The capture format

A capture is a run of records. Each begins with the byte `C0`, and ends at the next `C0` or the end of the capture. Inside it, `C0` is written as `DB DC` and `DB` as `DB DD`, as in SLIP and KISS. Numbers are big-endian.

| Bytes, before escaping | Field |
|-|-|
| 8 | The station's clock when it heard the frame, in microseconds since 1970, below 2^52 |
| 1 to 4,096 | The frame |
| 4 | The CRC-32 (zlib's) of those two fields |

Empty records, and anything before the first `C0`, are ignored. Any other record that doesn't fit is skipped, and counted in the pass's `damaged_records`.

## What's proved, and what's tested

These are proved, taking the store library at its word. The first three cover every route and job.

- Each saved frame has one credit, which is one of its saved receptions. None of the others is earlier, or as early from a lower station number.
- A credit never disappears, and moves only to an earlier time, or at the same time to a lower station number.
- A station's score changes by exactly the credits that it gains and loses.
- Recording a reception gives it the credit if it's the first or beats the holder, and otherwise changes no credit or score, so a repeat counts nothing twice. Swapping two receptions changes neither the winning station nor its time.
- A corrected time is exactly the stamp plus the offset, and can't overflow.
- A station's operator never changes, and nor does what a pass's recorder sent.

The store also checks at every change that credits only improve, that no new reception beats its credit, and that scores add up.

The rest is only tested: finding a capture's records and passing each one on to be credited, telling frames apart (by SHA-256), who may upload or manage keys, finishing an acknowledged upload after crashes and disk faults, stations taking turns, and what the routes and live events show. test/run.stet sends the built server a 16 MiB capture of a million frames, and kills it partway through decoding.
