# calslice

Rewrites a calendar export (`.ics`) so that you can send it to a client. The slice has only the days
that you choose. The client sees the meetings that they take part in, unless those are labeled
private. Everything else becomes a block called "Busy".

## Running it

Build it with `stet build`, which writes `tmp/main`. Then:

    tmp/main example/work.ics --from 2027-02-01 --to 2027-02-28 \
      --zone Europe/Berlin --client ann@client.example > tmp/slice.ics

| Argument | Meaning |
|-|-|
| `FILE` | The export. Without it, standard input is read. |
| `--from`, `--to` | The first and the last day to share. |
| `--client` | The client's address, or `@client.example` for everyone there. It may be repeated. Without it, the slice has only busy blocks. |
| `--zone` | Your time zone, which decides when a day starts. The default is the machine's. |

That turns [example/work.ics](example/work.ics) into [example/february.ics](example/february.ics):
- A weekly meeting with Ann, 40 times from September, now runs 4 times from February 1.
- Its private occurrence on the 15th is taken out of the series, and becomes a busy block.
- Its occurrence that was moved from March 1 to February 25 is there, with no mention of March.
- A monthly meeting with another firm is a repeating busy block, and a holiday stops at the month's end.

The exit code is 1 if the export can't be understood, with the line at fault and no output. It's 2 for
a wrong argument, or if reading or writing fails. [NOTES.md](NOTES.md) has the finer rules.

## What's proved

- **Trimming.** Given an event's occurrences, what's left after trimming is busy at exactly the same
  seconds of the window, and has nothing outside it. That holds wherever an occurrence was first
  planned. No occurrence gets another's details, and no series is left both private and shared.
- **New starts and counts.** A rule that's restarted on one of its days, with a count of its days up to
  a later one, falls on the same days between the two and on no others.
- **Who sees what.** Details are taken from an event exactly when the client attends or organizes it
  and it has no private label. They hold only properties from a fixed list. An exception never
  borrows its series' details, and has none if the series is labeled private.
- **Busy blocks.** A private occurrence or series is turned into events that have the title "Busy" and
  otherwise only properties about time.
- The slice is printed only after the whole export has been read and sliced without an error.

## What's only tested

Reading and writing the file, recognizing addresses and labels, what's on that fixed list, which days a
rule chooses, time zones, matching exceptions to occurrences, changes to "this and all later"
occurrences, dropping a rule's unused days and writing it out, making UIDs, and the code that joins the
proved steps. `test/reference.py` checks the whole program against Python's dateutil on 500 random
calendars. The slices haven't been tried in a calendar application.

An export of 200,000 events (440 MB) takes about a second and 100 MB of memory.
