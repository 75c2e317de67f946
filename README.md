# Volunteer pass decode service

Amateur ground stations record small satellites as they pass overhead, and this HTTP service pools those recordings. It decodes each one in the background, credits each unique frame of telemetry to the station that heard it first, and keeps a live leaderboard. An upload that arrives hours late can still win a credit.

An *operator* is a person who runs one or more stations. After each overflight, a station's *recorder* uploads its *capture*, which is the receiver's demodulated bytes, and not audio or I/Q samples. The recorder also sends the *offset* that corrects the station's clock. The service saves that as a *pass*, so two stations under the same overflight have a pass each. A frame goes to the earliest corrected time, and a tie goes to the lower station number. A *steward* is an operator who is trusted to deal with other people's bad uploads.

## Try it

Run this in a shell, from the project's folder. It needs curl 7.82 or later, and port 8080. It starts a server with no data, and has two stations upload the same frame.

```sh
stet build
DATA=$(mktemp -d) tmp/main > tmp/example.log 2>&1 &
url=http://127.0.0.1:8080
curl -s $url/healthz --retry 5 --retry-connrefused -o /dev/null

# This picks one text field out of a reply.
field() { sed "s/.*\"$1\":\"\([^\"]*\)\".*/\1/"; }

# Ann joins, and registers stations 1 and 2.
password='"password": "a long password"'
ann="Authorization: Bearer $(curl -s $url/join --json "{\"name\": \"ann\", $password}" | field token)"
curl -s $url/stations -H "$ann" --json '{"name": "Hilltop"}' -w '\n'
curl -s $url/stations -H "$ann" --json '{"name": "Harbor"}' -w '\n'

# This makes a key for a station's recorder, and uploads one frame, "hello", with a clock offset.
upload() {
  key=$(curl -s $url/stations/$1/keys -H "$ann" --json "{\"label\": \"shed\", $password}" | field key)
  echo wAAGZRcomIAAaGVsbG+50Hcf | base64 -d |
    curl -s "$url/passes?satellite=25544&clock_offset_us=$2" \
      -H "Authorization: Bearer $key" --data-binary @- | field id
  sleep 1  # It's decoded in the background.
}

first=$(upload 1 0)
curl -s $url/leaderboard -w '\n'

# Harbor has the same stamp from a clock that's 1.5 ms fast, so it heard the frame first.
second=$(upload 2 -1500)
curl -s $url/leaderboard -w '\n'
curl -s $url/passes/$first/frames -H "$ann" -w '\n'

kill $!
```

After the build's messages, it prints the two stations, the leaderboard after each upload, and the frames of Hilltop's pass. The credit has moved to Harbor, though Harbor uploaded later. Your `pass` will have another id.

```json
{"number":1,"name":"Hilltop","suspension":null}
{"number":2,"name":"Harbor","suspension":null}
{"frames":1,"stations":[{"rank":1,"station":1,"name":"Hilltop","credits":1}],"next":null}
{"frames":1,"stations":[{"rank":1,"station":2,"name":"Harbor","credits":1}],"next":null}
{"frames":[{"id":"b4c9a83f837b5e1234401f13faf60546876b56a1b3939a1f18b4dee392b048eb","hex":"68656c6c6f","heard_at_us":1800000000000000,"credit":{"station":2,"station_name":"Harbor","pass":"06647e84977800e57e29eced6a444ec9","heard_at_us":1799999999998500}}],"next":null}
```

## What's proved, and what's tested

If you run a station, these things are proved:

- Each saved frame has exactly one credit. Among the saved hearings of that frame, it goes to the earliest corrected time, and then to the lowest station number. Your score is the number of frames credited to you.
- Unless your pass is withdrawn, you lose a credit only to an earlier time, or to the same time from a lower station number.
- Decoding any part of your capture finds each whole record that starts there, and makes none up. Its time is exactly your stamp plus your offset.
- Only you can correct your pass, only you or a steward can withdraw it, and only a steward can suspend your station.

It's only tested that your upload is accepted, that its decoding finishes even after a crash, and that you get your share of the server's time. So is telling a repeated upload from a new one, keeping different frames apart, and what the routes show you. That the saved bytes are the ones that arrived is checked on every upload.

The proofs trust the server library, and rest on a few checks that are made as the server runs. Those about all of the saved data assume a server that started with none. [The last section](#the-proofs-and-tests-in-full) has the exact terms.

**Nothing shows that a station is honest.** Anyone may join, and nothing checks a station's stamps or offset. A newcomer can download any capture, upload it with an early offset, and hold its credits until that pass is withdrawn. A steward can suspend the station, so that it can't upload again or correct the pass that was withdrawn. **But a cheat can still register another station,** under the same account or a new one.

## Running a server

Build it with `stet build`, and run `tmp/main`. It listens on `HOST` and `PORT` (127.0.0.1:8080), and keeps its data in the folder `DATA` (data/). Once it's deployed, set `HOSTS` to the names that it answers to.

The setting `STEWARDS` lists the operators who may withdraw anyone's pass and suspend anyone's station, by name and separated by commas, as in `STEWARDS=sue,raj`. The server won't start if nobody has joined under one of those names, so have a steward join first.

The server needs 384 MiB of memory to keep taking large captures. With 256 MiB, a capture of 16 MB got 507 once 1.1 million frames had been decoded. Add 1.8 KB for each pass that it will keep, or up to 2.4 KB if that's withdrawn.

On a full disk, an upload gets 507 even if it's a repeat, and so does a withdrawal. If a capture's file is lost from the data folder, its download gets 503. Sending the capture again doesn't replace the file, since that upload is a repeat.

Take a backup before you upgrade, since you'd need it to go back to a build from before withdrawals, suspensions or turns for each operator. The first start on data from before withdrawals goes through its receptions once, which can take 10 s for each million.

## Using the API

### Routes

An operator signs in with their `token`, and a recorder with its station's key. Either goes in the header `Authorization: Bearer`.

| Route | Who | What it does |
|-|-|-|
| `POST /join`, `POST /login` | anyone | Takes `name` and `password`, and returns an operator's `token` |
| `POST /logout` | operator | Ends the session |
| `POST /stations`, `GET /stations` | operator | Registers a station by `name`, or lists their own |
| `GET /stations/:number` | operator | Shows anyone's station, as that list does |
| `POST /stations/:number/suspend` | a steward | Takes a `reason`, suspends the station, and returns it |
| `POST /stations/:number/reinstate` | a steward | Ends any suspension, and returns the station |
| `POST`, `GET /stations/:number/keys` | its operator | Makes a recorder's key from `label` and `password`, or lists the keys |
| `DELETE /stations/:number/keys/:id` | its operator | Revokes a key |
| `POST /passes?satellite=&clock_offset_us=` | recorder | Uploads a capture of up to 16 MiB. Returns the pass's `id` with 202, or with 200 if it's a repeat. It gets 415 if it's wrapped, 403 if the station is suspended, and 429 past the daily allowance or the limit on unfinished uploads |
| `GET /passes?satellite=&station=` | operator | Lists passes, latest upload first. Both filters are optional |
| `GET /passes/:id` | operator | Shows a pass, whose `status` is `decoding`, `decoded`, `withdrawing` or `withdrawn` |
| `GET /passes/:id/frames` | operator | Lists its frames in the order heard, each with who holds its `credit` |
| `GET /passes/:id/capture` | operator | Downloads the raw capture |
| `GET /passes/:id/live` | operator | Sends a server-sent event, `changed`, when the pass or its credits may have changed |
| `POST /passes/:id/withdraw` | its operator, or a steward | Takes a `reason`, and withdraws the pass. Returns the pass with 202, or with 200 if it had been withdrawn |
| `POST /passes/:id/correct` | its operator | Takes `clock_offset_us` and a `reason`, withdraws the pass, and saves its capture with that offset. Returns the new pass's `id` with 202, or with 200 if there's one already. It gets 409 if the pass is withdrawn and another stands in its place |
| `GET /frames/:id/receptions` | operator | Lists each pass that heard a frame: earliest first, then by lower station, then by earlier upload |
| `GET /leaderboard` | anyone | Ranks the stations by their credits |
| `GET /leaderboard/live` | anyone | Sends `changed` when the leaderboard may have changed |

The lists of passes, frames and receptions, and the leaderboard, take `limit` (50, up to 200) and `from`, which is the last page's `next`. A `from` that's nonsense, or from another kind of list, gives the first page. `satellite` is a NORAD catalog number. Times that end in `_us` are microseconds, and `heard_at_us` counts from 1970 (UTC). `clock_offset_us` is *added* to the station's stamps, and is at most 2^52 either way.

### The capture format

A capture is sent as the request's whole body, and not compressed or in a form. An upload gets 415 `not_a_raw_capture`, and saves nothing, if its Content-Type is `multipart/` anything, if it has a Content-Encoding other than `identity`, or if it begins with gzip's bytes, `1F 8B 08`. Other wrappings, such as zip, tar or base64, aren't noticed. They get 202, and some or all of their frames may be lost.

A capture is a run of records. Each begins with the byte `C0`, and ends at the next `C0` or the end of the capture. Inside it, `C0` is written as `DB DC` and `DB` as `DB DD`, as in SLIP and KISS. Numbers are big-endian.

| Bytes, before escaping | Field |
|-|-|
| 8 | The station's clock when it heard the frame, in microseconds since 1970, below 2^52 |
| 1 to 4,096 | The frame |
| 4 | The CRC-32 (zlib's) of those two fields |

Empty records, and anything before the first `C0`, are ignored. Any other record that doesn't fit is skipped, and counted in the pass's `damaged_records`.

### Withdrawing and correcting

An operator who has uploaded a pass by mistake can withdraw it, and one who gave the wrong offset can correct it. A steward can withdraw anyone's pass. Anyone else who asks to withdraw or correct another's pass gets 403 `not_your_pass`.

A withdrawn pass stops being decoded, and gives up its receptions in the background, in its operator's turns. Each credit that it held goes to the frame's first remaining reception, and a frame that has none leaves the pool until it's heard again. The pass stays listed, and its capture still downloads. Its `withdrawal`, which is null for other passes, has `by`, `at` and `reason`. A reason has up to 200 characters, and can't be blank. An upload that repeats a withdrawn pass gets 200 and the latest matching pass's id, and brings nothing back.

A correction's new pass shows the old one's id as `corrects`, which is otherwise null. It counts toward the daily allowance and the station's quota, and if it's refused, the old pass stays as it was. A withdrawal uses neither, and refunds neither. If a pass with no `withdrawal` already has that station, satellite, offset and capture, none is added, and the old one is withdrawn unless it's that very pass. To undo a withdrawal, correct the pass to the offset that it had.

Correcting a pass that already has a `withdrawal` gets 409 `already_corrected`, and changes nothing, if it would add a pass while another with no `withdrawal` has the same station, satellite and capture. The `message` has that one's id (the latest, if there are several), so correct that one. This comes after `not_your_pass` and `station_suspended`, and ahead of any refusal for allowance or quota.

A correction doesn't read the capture's file. A withdrawn upload keeps a transcript of what it had heard, and any part of its capture that it hadn't decoded. A correction replays the one with its own offset, and decodes the other.

### Suspending a station

A station shows its `number`, `name` and `suspension`, which is null or has `by`, `at` and `reason`. The reason has a withdrawal's limits. Suspending a suspended station changes nothing, and nor does reinstating one that isn't. A suspension lasts until any steward ends it, even if the one who made it is no longer a steward. Any other operator who asks for either gets 403 `not_a_steward`.

An upload or a correction that would add a pass to a suspended station gets 403 `station_suspended`, ahead of any refusal for allowance or quota. That includes an upload that was still arriving. One that adds no pass, such as a repeat, is answered as usual. The station's passes can still be read and withdrawn, and its keys made and revoked. Its operator's other stations aren't affected.

**The passes that it already has still count.** They keep their credits until those are beaten, one that's being decoded is finished, and they can be handed a credit that a withdrawn pass gives up. To stop that, withdraw them too.

### The daily allowance

Each operator may save 5,000 new passes a day, and 4 GiB of their captures, over all of their stations together. The settings `PASSES_PER_DAY` and `BYTES_PER_DAY` change those, and the server won't start if either isn't a whole number of at least 1. The day is the server's UTC day when the pass is saved, and a restart doesn't renew it.

An upload that would go past either limit saves nothing. It gets 429 `daily_limit`, with a Retry-After of the seconds until the next UTC midnight. Repeats and refused uploads use none of the allowance, and a repeat gets its 200 even when that's spent.

Joining is open, so someone with many accounts has an allowance, turns and a limit on unfinished uploads for each. The allowance doesn't count decoded frames, which can take 15 times their capture's space on disk.

### Unfinished uploads

An operator's unfinished uploads may come to 512 MiB at once, over all of their stations. Each counts as its Content-Length, or as 16 MiB if it has none, until it's answered or dropped.

One that would go past that gets 429 `too_many_uploads` with a Retry-After, without waiting for its body, and uses no allowance. That's so even if it's a repeat or its station is suspended. A 401, 400, 413 or 415 that the address and headers alone decide comes first.

### Taking turns

Busy operators take turns, and a turn decodes or withdraws about 16 KiB. More stations or passes earn an operator no more of them. While an operator has both kinds of work, half of their turns go to withdrawing, and half to decoding, which includes corrections. The stations that have work of one kind share its turns equally.

A steward's withdrawal doesn't go ahead of the operator's own, so a cheat who withdraws many passes delays it.

## The proofs and tests in full

`stet prove --thorough` proves the claims, and `stet test --thorough --scripts` runs the tests. The scripts in slow/ compare times and take too long for that, so run them with `stet build && slow/run.sh`.

The proofs take the server library at its word about reading requests, storing rows and files, running jobs and signing callers in. They assume that two different frames, or captures, never have the same SHA-256.

Most of the proofs say what can't happen, or what one step does. That a valid request is accepted at all, that each step is taken and handed the last one's answer, and that the work finishes, is only tested.

Below, a *reception* is one pass's hearing of a frame. A *window* is 16 KiB of a capture, which is decoded in one turn. A correction's *source* is the uploaded pass that it goes back to, through any earlier corrections. A *change* is whatever is saved in one go.

### Proved for every route and job

- Each saved frame has one credit, which is one of its saved receptions. None of the others is earlier, or as early from a lower station number.
- Unless its pass is withdrawn, a credit never disappears, and moves only to an earlier time, or at the same time to a lower station number. A pass's reception of a frame never gets later, and disappears only if that pass is withdrawn.
- A station's score is the number of frames credited to it.
- Each reception belongs to a saved pass, and has that pass's station.
- No two saved frames have the same satellite and bytes.
- A pass is decoded from its start, or if it's a correction, from where a withdrawn pass of the same capture stopped. It never goes back. The windows that it has left stay saved, unchanged, until they're decoded, and no others are kept. A transcript is only added to.
- A station's operator never changes, and nor does what a pass's recorder sent, or the time that it was saved.
- Only a pass's operator, or one of the stewards that the server started with, withdraws it. After that the pass never changes, and gains no reception.
- Only one of the stewards that the server started with suspends or reinstates a station. A suspension never changes until it's ended.
- No pass is added to a station while it's suspended, by an upload or by a correction.
- A pass that corrects another is added only for that one's operator, and only if that one is withdrawn by the same change or before it. They have the same station, satellite and stored capture.
- No change takes an operator's new passes in a UTC day, or their bytes, past the allowance. Each pass counts toward its station's operator and the day that it was saved, and nothing else counts.

The rules on which credits, scores, receptions, frames and windows are saved (`State.is_valid`) are proved for a server that starts with no data. They hold for an earlier build's data only if that kept them and is upgraded correctly, which isn't proved.

### Proved of each step, from upload to credit

- An upload is saved for the station whose key the library found, with the satellite and offset that were sent. No other route calls the function that adds an upload's pass, and only a correction calls the one that adds its own.
- No body is read until its upload has been counted among the unfinished ones. An upload is counted just if its operator's would then come to no more than 512 MiB, and it adds to nobody else's. That it's counted with the right operator and length, and for as long as it's unfinished, is only tested.
- It's saved with the bytes that were sent, all of them and in order: what's saved has their length and their SHA-256. The prover can't see through the file where an upload waits, so this rests on a check that's made on every upload (below).
- Its windows are exactly those bytes, and so is what the library is given to keep as its capture.
- Decoding a window finds every whole record that starts in it, even one that ends in the next, whatever damage is around it. It makes none up, and no bytes can crash or hang the code that finds them.
- Each record becomes a reception of its frame, at exactly its stamp plus the offset, which can't overflow.
- Saving a window records all of its receptions and no others, and moves the pass on by just that window. A pass keeps its earliest reception of each frame.
- Recording a reception gives it the credit if it's the first or beats the holder, and otherwise changes no credit or score, so a repeat counts nothing twice. Swapping two receptions changes neither the winning station nor its time.
- A station's keys are made, listed or revoked only for its operator. Anyone else is refused before the keys are looked at.

### Proved of withdrawing and correcting

- A turn of a withdrawal removes only that pass's receptions, and changes no frame but those whose credits it held. That it removes any is only tested.
- A credit that's handed on goes to the earliest remaining reception, then the lower station, and then the pass with the lower id. That ids follow the order of upload is the library's word.
- A pass shows as `withdrawn` only when it has no reception left. A frame's credited station and time follow from its receptions alone, so they're then as if that pass had never been uploaded.
- A correction succeeds only for the pass's operator. It returns a pass that has no `withdrawal`, and that matches the old one with the new offset. The old one is withdrawn, unless it's that very pass. That "matches" means the same station, satellite, offset and bytes is only tested.
- Correcting a withdrawn pass adds no pass while another with no `withdrawal` has the same station, satellite and capture. The 409, the pass that it names and its place among the refusals are only tested.
- A correction is one change, and the library saves all of a change or none of it.
- A correction gets a copy of the windows that its source had left. Replaying some of a transcript records each of those frames at exactly its stamp plus the new offset, and nothing else. The replay doesn't end while there's a next part, or the source has a reception left.

That a correction hears just what decoding its capture would is only tested. The proofs don't say that a transcript has all that its pass gave up, or that all of it is replayed.

### Proved of suspending

Suspending or reinstating a station, if it succeeds, leaves it that way. It changes nothing else about that station, and no other station, pass, credit or score. That each route does the right one of those, to the station that was named, is only tested.

### Proved of taking turns

- A pass is put in line when it's uploaded with anything to decode, when it's withdrawn, and when it's saved as a correction. That adds a job just if none of its operator's passes was in line.
- After its turn, a pass is still in line just if it has work left, and no other pass has lost its place. Another job is added just if one of its operator's passes is in line.

That the job names the right pass and operator, and how the turns are shared, is only tested.

### Checked as it runs

The store refuses a change that takes an operator past 100 stations, or that corrects a withdrawn pass beside another that stands. It also checks the rows that each change edits against most of the rules that are proved for every route and job.

An upload is hashed as it arrives, and again when it's read back from disk. If the two differ, it gets 503 and saves nothing.

The proofs also rest on these checks, which panic and save nothing if they fail: that an upload's station is registered, that its file is as long as its bytes, that a pass hasn't moved on since its window was read, that a pass which gives up receptions is withdrawn, that a credit is handed on to a pass of the same satellite, and that a correction goes back to a withdrawn pass of its capture.

### Only tested

No proof covers these, and tests check each of them.

**Uploads**
- A repeated upload gets its earlier pass, and no other upload is taken for a repeat.
- A capture that's in a form, encoded or gzipped is refused, and no other is taken for one.
- A revoked key stops working, even partway through an upload. Nobody else can tell whether a station has a key, and keys and passwords aren't saved or logged.
- Slow uploads don't crowd each other out. test/slow_links.stet sends 20 of the largest at once to a server that has less memory than that.
- A refused upload, withdrawal or correction changes no pass, credit or score.

**Limits**
- The allowance is what the settings say. An upload within it is accepted, and one past it gets 429 and the right Retry-After. src/allowance.tests compares drawn uploads with a plain model.
- An upload past the limit on unfinished ones gets its 429, and no other does. src/unfinished.tests compares drawn uploads with a plain sum, and test/unfinished_uploads.stet stalls 512 MiB on the built server.
- Each station has its own quota of captures and of bytes, which its corrections count toward. src/quota.tests lowers it from a million captures and 64 GiB.

**What operators see**
- The routes and live events show what's saved, including ranks, paging and the count of damaged records. src/model.tests uploads, withdraws and corrects drawn captures, suspends and reinstates their stations, and compares the frames, receptions, credits and ranks with a plain model's.
- Different frames are kept apart, even if they differ only in one byte or in their satellite. The proofs use the code's own frame ids, so they'd hold even if two frames were merged.
- A pass's download is the capture that was sent.

**Stewards**
- The stewards are those whom `STEWARDS` names, and a `withdrawal` or a `suspension` shows who asked, when and why.
- A suspension survives a crash, and can be saved on a full disk. Its 403 comes ahead of the allowance and the quota, and it refuses nothing that adds no pass.

**Crashes and upgrades**
- An acknowledged upload is finished after crashes and disk faults. The tests try a sample of the possible faults, and `stet test --for` tries more. test/run.stet sends the built server a 16 MiB capture of a million frames, and kills it partway through decoding.
- A withdrawal is finished after those too, and holds up no other station. test/withdrawing.stet withdraws a 16 MiB capture as it's decoded, and kills the built server partway through that work.
- Passes that an earlier build saved can be listed by frame, withdrawn and corrected, and its stations can be suspended. test/older_passes.stet runs on data that such a build wrote, and test/older_work.stet finishes the work that two others left.

**Turns**
- Turns are shared among operators, then between decoding and withdrawing, and then among stations, even with more busy than there are turns at once. src/turns.tests counts the turns of drawn backlogs, and slow/many_stations.stet and slow/cheats_backlog.stet time them at full size.
- No turn handles more frames than a window holds, whatever their length. slow/long_frames.stet times another operator's passes meanwhile.
- A pass whose turns fail doesn't stop its operator's others.
