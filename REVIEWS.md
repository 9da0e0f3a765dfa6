# Reviews

## 2027-01-06, of 96a2a72 (after `--give-up`)
One small bug, and none in giving up, canceling, order or acceptances.

### Bugs
**1. Control characters and U+2800 count as characters to read, so a cue that shows nothing passes.** The glossary approves everything here.

    printf '1\n00:00:01,000 --> 00:00:03,000\n\032\n' > blank.srt
    tmp/main --glossary URL -l en 17 blank.srt

- Right answer: `en cue 1 at 00:00:01,000 failed: has no text`, and exit code 1, as it is for a lone U+200F. NOTES.md says that a character is what a viewer sees as one, and rule 8 says that a cue with no text never passes.
- It printed `en finished 1 cue: 1 passed, 0 failed, 0 unchecked`, with exit code 0.
- `\032` is DOS's end-of-file mark. The same happens with 20 zero bytes, as in a file whose end was lost in a crash, with U+009D, and with U+2800, the blank braille cell that people paste to get an empty line.
- It also blames a good cue, against rule 2. `printf '1\r\n00:00:01,000 --> 00:00:02,000\r\nWhere is the car?\r\n\032'` has 17 characters in a second, and passes at 17 without its last byte. With it, it's `too fast at 18.0 characters a second (limit 17.0)`.

### For the owner to decide
README.md or NOTES.md allows each of these, but they could hurt a user. The first three end in success with no warning.
1. **Should a cue with mangled times and no blank line before it be able to vanish?** In the file below, cue 2 lies inside cue 1, but it's read as cue 1's text. The report is `1 cue: 1 passed`, with exit code 0. So it is with `00：00：02,000-> 00：00：03,000`. Machine translation can leave times like these. (NOTES.md's own two examples were refused when a cue's number came before them.)

       1
       00:00:01,000 --> 00:00:06,000
       Hi
       2
       00: 00: 02,000 -> 00: 00: 03,000
       Yo

2. **Should a wrong hour on the last cue pass?** After a cue at 00:00:01, both `10:00:04,000 --> 10:00:06,000` and `00:00:04,000 --> 10:00:06,000` pass. The first is never seen, and the second stays up for ten hours.
3. **Should what converters leave behind count as text?** A cue of just `&nbsp;` or `\h` passes. `Tom &amp; Jerry` counts as 15 characters and `<c.yellow>Hi</c>` as 16, and the glossary gets them as written, so it could miss a term. A `<font` tag with a tab before `color=red` is text too.
4. **Should a real caption that looks like times stop the run?** `10:30:00 -> 11:00:00`, or `1` and then `Exit -->`, stops every language with `expected a blank line before this cue`, and can't be accepted.
5. **Should `--give-up` count all languages together?** This is NOTES.md's open question. With a hung glossary, 10 languages and `--give-up 3` made 180 calls, but took only 13 s. I'd keep it as built.
6. **Should a second `--accept` be refused?** The first file is dropped without a word, so its faults come back.

### What I tried
All of it was with the built program, over real connections.
- 1,200 random runs against a model of my own, with up to three languages, ties, repeated cues, `--give-up` (with `--calls 1`) and offers given back. Every line, exit code and count of calls matched, and so did the ticket's glossary case.
- About 35 kinds of reply: garbled, cut short, dripping, huge, redirected, with Retry-After, and with terms that try to forge a line.
- 29 languages that stall or get 404 beside a healthy one, by http and https. Also a handshake that hangs, an untrusted certificate and an outage of one second.
- Cancels that are repeated, mistyped, behind a stuck cue, or sent while nobody reads the report. Also suspending the program, signals, a full disk and closed streams.
- The edges of the options; files that are doubled, cut short, piped in or in other encodings; and about 60 odd texts, and 11 of around a megabyte.
- 350,000 cues take 2 s once it has given up. If the first cue overlaps all of the others, 20,000 take 0.5 s, 100,000 take 9 s and 350,000 over 100 s. No film is that long, so I don't count it.

I didn't try real limits on open files, or the gap that's noted for a host with more than two addresses.
