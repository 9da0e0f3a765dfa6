# Notes

## Rules that must always hold
1. A cue passes only if timing, reading speed and the glossary all passed it, and only a whole reply is an answer. A cue that the glossary never answered for, or wasn't asked about, is unchecked and never accepted. Its faults that I haven't accepted are still reported.
2. No fault gets through, and no good cue is blamed for one. An overlap, a cue too brief to see and a cue too fast to read get through only if I accepted them. A cue that has nothing to see, or starts before the cue just before it, never does. Nothing unseen makes a good cue too fast.
3. A language's findings come out in cue order, and every cue that entered the pipeline is accounted for exactly once. Unless I cancel it, that's every cue in its file.
4. Once I cancel a language, none of its cues enters the pipeline. Those already in it are finished, and I'm told where it stopped.
5. Canceling one language, or its glossary calls going wrong, changes nothing in another's report, while the glossary could still answer it. A run whose stalled calls could use up the open files is refused before any call.
6. However slow the glossary is, only a limited number of cues are in the pipeline, and the run ends.
7. The run reports success only if every cue of every language passed or was accepted.
8. A fault is hidden only if I accepted that very fault, in that language, for the cue or pair as it now stands. A cue with a hidden fault never counts as passed.
9. Every offered line, given back unchanged, accepts its fault, whatever the text holds.
10. If the glossary answers for every cue, `--give-up` changes nothing.

## Other rules that a user would notice

### Options and refusals
- Every file is read before any check starts. One that's missing, malformed, not UTF-8 or without cues stops the whole run, and so does a language that's given twice.
- A second `--accept` is refused even if it names the same file. Of any other option but `--language`, the last value counts.
- An `--attempts` or a `--give-up` that's too large for a 64-bit integer is refused as out of range.
- A mistake in a file or an option is reported ahead of a `--calls` that's too high. If the system gives no limit on open files, no run is refused for it, and if it doesn't list them in /proc, inherited ones aren't counted.

### Subtitle files
- A cue's number in the report is its position in the file, whatever number the file gives it.
- The refusal of a zero byte names the first one's line, ahead of any other mistake, even if the zeros cut a character in two. A file that stops being UTF-8 before that, such as one in UTF-16 with its byte order mark, is refused as not UTF-8.
- A line of text that looks like a cue's times, even mistyped ones, makes the file malformed, since a blank line is probably missing. A well-formed time or `-->` looks like that if there's any other sign with it. So do three lesser signs: a bare number on the line before, another arrow such as `->` or a `-` at the end, or a time such as 0:00:02. So a real caption such as `10:30:00 -> 11:00:00` has to be reworded.
- Times with too few of those signs are read as text if the blank line before them is missing. `00:00:02 - 00:00:03`, or `-->` between times in full-width digits, is one sign short. So it's text only when no bare number is on the line before, and otherwise the file is malformed.
- Only settings may follow a cue's end time on its line, and they're ignored. They are SubRip's `X1`, `X2`, `Y1` and `Y2` and WebVTT's `align`, `line`, `position`, `size` and `vertical`, each with a number or one of WebVTT's keywords, as in `X1:40` or `align:start`.

### Timing and reading speed
- A cue's line has `starts before cue N` first, then its other timing faults, then its reading speed or `has no text`, and then the glossary's findings.
- A cue's start is compared with that of the cue before, whatever that one's own faults, and equal starts are in order.
- Of two overlapping cues, only the later in the file has the fault, so the earlier passes whether or not it's accepted. A cue may start at the very millisecond when another ends. Only the overlap that's named is offered, so accepting it may bring up the next.
- A cue that ends when or before it starts is a timing fault and not a malformed file. It overlaps nothing, and there's no time to read any text in it.
- A character is what a viewer sees as one, so a lone `♪` is text. Spaces, tabs and punctuation count. Line breaks, spaces at the ends of a line, other control characters and invisible marks don't. But the glossary is sent control characters and U+2800, an offer quotes them, and a line of them isn't a blank line between cues.
- A tag's name may be followed by attributes such as `color=red`, but not by plain words. So `<I think so>` is text, as is anything else in brackets.
- A limit may have one decimal place. A cue that's exactly at it passes, and a reported speed is rounded up.

### Calls to the glossary
- The wait before a retry starts at up to 200 ms and doubles. Retry-After is obeyed, but no wait is over 30 s.
- No finding names a setting that the editor doesn't have.
- Turns to connect come in order, whatever the language, and waiting for one doesn't use up an attempt.
- A cue counts toward `--give-up` whatever left it without an answer, and an answer starts the count again even on a retry or with unapproved terms. Cues are in a row by when they end, which isn't always the file's order.
- When a language gives up, a cue that's waiting in a queue or for its first turn to connect isn't asked about, even in a canceled pipeline.
- `--give-up` may take longer if the glossary both hangs and is slow to take connections, since nothing shows whether it would answer a language until that one has had its turn to connect. 30 languages at 20 ms a connection take about 16 s in place of 13, and 12 s in place of 11 if no handshake ever ends.

### Offers and acceptances
- An acceptance has to be spaced and timed as it's offered, with single spaces and a comma in each time, and nothing may follow it, not even a comment. Its strings may use any of JSON's escapes, except half of a surrogate pair. The language's code has to match in case too.
- A refusal names only the first bad line of the `--accept` file. If the file isn't UTF-8, it names just the file.
- In an offer, a control character has JSON's short escape if there is one, such as `\t`. Anything else that's unsafe to print is written like `\u200f`.
- An acceptance whose cues are in the file isn't stale, even if the fault is gone. So an accepted overlap of two identical cues doesn't go stale when one is deleted, and is still accepted if the copy comes back.

### Canceling
- A cancel has to spell the language's code exactly. It's acknowledged on standard error. An ignored line is quoted whole, with its spaces, and with U+FFFD for bytes that aren't UTF-8. The end of standard input cancels nothing.
- A cancel takes no retries from the cues in its pipeline. If the last cue was already admitted, the language is reported as finished.
- Ctrl-C ends the whole run at once, with no summaries.
