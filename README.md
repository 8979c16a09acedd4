# Matched capacitor binning

An HTTP service for builders of state-variable filters. Upload a list of measured capacitors with a
stage design and a band for the ratio C1/C2. It builds as many stages as the bag allows, keeps the
batch, and gives you a sheet that shows where each numbered part goes.

## Running it

    stet build
    tmp/main

It listens on `HOST` (127.0.0.1) and `PORT` (8080), and keeps its data in the folder `DATA` (data).

    TOKEN=$(curl -s 127.0.0.1:8080/join --json '{"name": "ann", "password": "a long password"}' |
      sed 's/.*"token":"\([^"]*\)".*/\1/')

    printf 'part,value\n1,10.05nF\n2,9.70nF\n3,10.01nF\n4,11.2nF\n5,OL\n6,10400\n7,9.75nF\n' > bag.csv

    ID=$(curl -s 127.0.0.1:8080/batches -H "Authorization: Bearer $TOKEN" -F measurements=@bag.csv \
      -F c1_nominal=10nF -F tolerance=5 -F ratio_min=0.99 -F ratio_max=1.01 | cut -d '"' -f 4)

    curl -s 127.0.0.1:8080/batches/$ID/sheet.csv -H "Authorization: Bearer $TOKEN"

The sheet:

    status,stage,position,part,value_pf,line,reason,text
    assigned,1,C1,2,9700.0,3,,
    assigned,1,C2,7,9750.0,8,,
    assigned,2,C1,3,10010.0,4,,
    assigned,2,C2,1,10050.0,2,,
    left over,,,6,10400.0,7,,
    set aside,,,4,11200.0,5,The value is outside the nominal tolerance.,"4,11.2nF"
    set aside,,,5,,6,The rest of the line isn't one value in whole tenths of a picofarad.,"5,OL"

## Routes

| Route | What it does |
|-|-|
| `POST /batches` | Takes the form below, and returns the batch with its `id`, `stages`, `leftovers` and `set_aside` |
| `GET /batches` | Lists your batches, newest first. Takes `limit` (up to 100), and `from`, which is the last page's `next` |
| `GET /batches/:id` | Returns a batch |
| `GET /batches/:id/sheet.csv` | Downloads its sheet |
| `DELETE /batches/:id` | Deletes it |
| `POST /join`, `POST /login` | Take a `name` and a `password`, and return a `token` |
| `POST /logout`, `DELETE /me` | End the session, or delete the account and its batches |
| `GET /healthz` | Says that the server is up |

| Form field | Value |
|-|-|
| `measurements` | The file: a part's number and its value on each line, with an optional header `part,value` |
| `c1_nominal` | C1's nominal value |
| `c2_nominal` | C2's, if it differs |
| `tolerance` | How far a part may be from nominal, in percent, with up to 2 decimal places |
| `ratio_min`, `ratio_max` | The band for C1/C2, with up to 6 decimal places. Both ends are inside it, and it needn't include 1 |
| `name`, `target_q` | Optional labels, which don't affect the pairing |

A value is in picofarads, unless it ends in `nF`, `uF` or `µF`. An upload may have 5,000 parts and
1 MiB, and a builder may keep 500 batches.

## What's proved, checked and tested

**Proved,** for any design and any readings, whenever the pairing returns an answer:
- The tests of tolerance and of the band are exact, with no rounding.
- Each reading is listed once: in a stage, as a leftover, or as set aside.
- A reading is set aside only for a reason that's true of it. A leftover is within tolerance, and
  isn't in a stage.

It's also proved that the code opens a stored batch only for its owner. That trusts sign-in.

**Checked on every upload.** The search for pairs isn't proved, but the checks of its answer are. If
one failed, the upload would get a 500 and nothing would be saved.
- No part is used twice, and every stage has two of the file's parts, within tolerance and the band.
- No other assignment has more stages. The search has to supply evidence of that.

**Checked on every change to the data:** a saved batch is never edited, only its owner adds or
removes it, and the quota holds.

**Only tested:** that the search always passes its checks (against trying every way, and against
another implementation), reading the form and the file's lines, writing the JSON and the sheet, and
surviving crashes and disk faults.
