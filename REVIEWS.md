# Reviews
The bugs below have since been fixed, and the questions settled. README.md and NOTES.md say what holds today.

## 2027-01-06, of acd1e7e (a second look at the same code)
One new bug, in keeping languages apart. The first review's bug and questions, below, are still open.

### Bugs
**1. Over https, other languages' 404s can leave a healthy one's cues unchecked, if the glossary is slow to take connections.** This is the demo's glossary, taking one new connection every 20 ms. Make `cert.pem` and `key.pem` as test/open_files.py does, and run this with `PYTHONPATH=demo`:

    import ssl, time, glossary
    class Slow(glossary.Server):
        def get_request(self):
            time.sleep(0.02)
            return super().get_request()
    tls = ssl.SSLContext(ssl.PROTOCOL_TLS_SERVER)
    tls.load_cert_chain("cert.pem", "key.pem")
    server = Slow(("127.0.0.1", 8443), glossary.Handler)
    server.socket = tls.wrap_socket(server.socket, server_side=True)
    server.serve_forever()

Let film.srt have 300 faultless cues that say `Oui.`, and give 29 languages that the glossary doesn't know, and then French, at the default options:

    SSL_CERT_FILE=cert.pem tmp/main --glossary https://127.0.0.1:8443 \
      $(seq -f '-l x%g 17 film.srt' 29) -l fr 17 film.srt < /dev/null | grep ^fr

- Right answer: `fr finished 300 cues: 300 passed, 0 failed, 0 unchecked`. Rule 5 says that one language's calls going wrong changes nothing in another's report. If the glossary knows the other 29, that's the answer, in 3 s.
- It printed `fr finished 300 cues: 270 passed, 0 failed, 30 unchecked` after 78 s, and the reason given for such cues is `no answer from the glossary (no connection in time)`. Five runs of five went wrong, with 28 to 40 unchecked, and so did a run against a server in Go.
- The glossary could have answered. I ran French in a process of its own, starting 0.2 to 15 s after the 29 had begun to load the same server. All 300 passed in six runs of six, in under 9 s.
- It takes a heavy load. French passed when it was given first, beside only 19 others, at 10 ms a connection, or with `--timeout 10s`. With `--give-up 3`, one cue was unchecked. No cue passed wrongly.

### For the owner to decide
1. **Should subcheck swallow a shell loop's input?** README.md says that it reads standard input, but only warns about the background. `printf 'a\nb\nc\n' | while read film; do tmp/main …; done` checks the first film alone, and ends with exit code 0. The only sign is `the only command is: cancel CODE` on standard error. `< /dev/null` is the way around it.
2. **Should an https reply without a Content-Length count?** From Python's plain `http.server`, a 200 with `{"unapproved":[]}` that ends by closing passes the cue over http, and curl reads it over https. But over https every cue is unchecked, and its line tells the editor to `set Request.allow_close_delimited`, which no option does.
3. **Should a cue that has lost its times be able to vanish?** This widens the first review's question 1. With no blank line before it, `2` and then `Yo`, or a file that's cut short at `2` and then `00:00:0`, is text of cue 1, and the run succeeds.

### What I tried
All of it was with the built program, over real connections.
- A healthy language beside up to 29 that stall or get 404 or 503, with round trips of up to 300 ms, `--calls` up to 200, and a pause in handshakes. It always passed, apart from the bug above. Over http the slow server fails French even in its own process, so I don't count that.
- Real limits of 20, 40, 256 and 1,024 open files, each at the most calls that it allows, while the other languages' calls kept failing and reconnecting. The healthy language lost no cue.
- Every Unicode character, in a cue and in a term, offered and given back. All were accepted.
- Counting characters in Hindi, Thai, Korean, Persian and Japanese, and about 40 odd tags and captions. `<br>`, `\N`, `{i}`, `<ruby>` and a tag that's split over two lines are text, as in the first review's question 3.
- Addresses with paths, queries and passwords; replies with 1xx, gzip, nulls and repeated keys; spellings of limits and times; the largest option values; and odd line endings and byte order marks in files and cancels.

I didn't try a host with more than two addresses, or go through README.md's proofs again.

## 2027-01-06, of 96a2a72 (after `--give-up`)
One small bug, and none in giving up, canceling, order or acceptances.

### Bugs
**1. Control characters and U+2800 count as characters to read, so a cue that shows nothing passes.** The glossary approves everything here.

    printf '1\n00:00:01,000 --> 00:00:03,000\n\032\n' > blank.srt
    tmp/main --glossary URL -l en 17 blank.srt

- Right answer: `en cue 1 at 00:00:01,000 failed: has no text`, and exit code 1, as it is for a lone U+200F. NOTES.md says that a character is what a viewer sees as one, and rule 8 says that a cue with no text never passes.
- It printed `en finished 1 cue: 1 passed, 0 failed, 0 unchecked`, with exit code 0.
- `\032` is DOS's end-of-file mark. The same happens with 20 zero bytes, as in a file whose end was lost in a crash, with U+009D, and with U+2800, the blank braille cell that people paste to get an empty line.
- It also blames a good cue, against rule 2. `printf '1\r\n00:00:01,000 --> 00:00:02,000\r\nWhere is the car?\r\n\032'` has 17 characters in a second, and passes at 17 without its last byte. With it, it's `too fast at 18.0 characters a second (limit 17.0)`.

### For the owner to decide
README.md or NOTES.md allows each of these, but they could hurt a user. The first three end in success with no warning.
1. **Should a cue with mangled times and no blank line before it be able to vanish?** In the file below, cue 2 lies inside cue 1, but it's read as cue 1's text. The report is `1 cue: 1 passed`, with exit code 0. So it is with `00：00：02,000-> 00：00：03,000`. Machine translation can leave times like these. (NOTES.md's own two examples were refused when a cue's number came before them.)

       1
       00:00:01,000 --> 00:00:06,000
       Hi
       2
       00: 00: 02,000 -> 00: 00: 03,000
       Yo

2. **Should a wrong hour on the last cue pass?** After a cue at 00:00:01, both `10:00:04,000 --> 10:00:06,000` and `00:00:04,000 --> 10:00:06,000` pass. The first is never seen, and the second stays up for ten hours.
3. **Should what converters leave behind count as text?** A cue of just `&nbsp;` or `\h` passes. `Tom &amp; Jerry` counts as 15 characters and `<c.yellow>Hi</c>` as 16, and the glossary gets them as written, so it could miss a term. A `<font` tag with a tab before `color=red` is text too.
4. **Should a real caption that looks like times stop the run?** `10:30:00 -> 11:00:00`, or `1` and then `Exit -->`, stops every language with `expected a blank line before this cue`, and can't be accepted.
5. **Should `--give-up` count all languages together?** This is NOTES.md's open question. With a hung glossary, 10 languages and `--give-up 3` made 180 calls, but took only 13 s. I'd keep it as built.
6. **Should a second `--accept` be refused?** The first file is dropped without a word, so its faults come back.

### What I tried
All of it was with the built program, over real connections.
- 1,200 random runs against a model of my own, with up to three languages, ties, repeated cues, `--give-up` (with `--calls 1`) and offers given back. Every line, exit code and count of calls matched, and so did the ticket's glossary case.
- About 35 kinds of reply: garbled, cut short, dripping, huge, redirected, with Retry-After, and with terms that try to forge a line.
- 29 languages that stall or get 404 beside a healthy one, by http and https. Also a handshake that hangs, an untrusted certificate and an outage of one second.
- Cancels that are repeated, mistyped, behind a stuck cue, or sent while nobody reads the report. Also suspending the program, signals, a full disk and closed streams.
- The edges of the options; files that are doubled, cut short, piped in or in other encodings; and about 60 odd texts, and 11 of around a megabyte.
- 350,000 cues take 2 s once it has given up. If the first cue overlaps all of the others, 20,000 take 0.5 s, 100,000 take 9 s and 350,000 over 100 s. No film is that long, so I don't count it.

I didn't try real limits on open files, or the gap that's noted for a host with more than two addresses.
