# Notes

## Open questions about the spec
- **May `--give-up` take longer if the glossary both hangs and is slow to take connections?** It does: 30 languages at 20 ms a connection take about 16 s in place of 13, and 12 s in place of 11 if no handshake ever ends. Until a language has had its turn to connect, nothing shows whether the glossary would answer it, so rule 5 comes first.

## Rules that must always hold
1. A cue passes only if timing, reading speed and the glossary all passed it. Only a whole reply is an answer, and a cue that the glossary never answered for is marked unchecked.
2. No overlap, no cue too brief to see and no cue too fast to read gets through unless I accepted it, and a good cue isn't blamed for one. Nothing unseen makes a good cue too fast.
3. A language's findings come out in cue order, and every cue that entered the pipeline is accounted for exactly once. Unless I cancel it, that's every cue in its file.
4. Once I cancel a language, none of its cues enters the pipeline. Those already in it are finished, and I'm told where it stopped.
5. Canceling one language, or its glossary calls going wrong, changes nothing in another's report, while the glossary could still answer it. A run whose stalled calls could use up the open files is refused before any call.
6. However slow the glossary is, only a limited number of cues are in the pipeline, and the run ends.
7. The run reports success only if every cue of every language passed or was accepted.
8. A cue never passes if it has nothing to see, or starts before the cue just before it, and no other cue is blamed for either.
9. A fault is hidden only if I accepted that very fault, in that language, for the cue or pair as it now stands. A cue with a hidden fault never counts as passed.
10. Every offered line, given back unchanged, accepts its fault, whatever the text holds.
11. A cue that the glossary never answered for is never accepted.
12. A cue that wasn't asked about is unchecked, and its other faults are still reported.
13. If the glossary answers for every cue, `--give-up` changes nothing.

## Other rules that a user would notice
- A cue with faults and no answer from the glossary is unchecked, and its faults that aren't accepted are listed all the same.
- A cue's number in the report is its position in the file, whatever number the file gives it.
- Every file is read before any check starts. One that's missing, malformed, not UTF-8 or without cues stops the whole run, and so does a language that's given twice.
- A zero byte makes a subtitle file malformed. The refusal names the first one's line, ahead of any other mistake, even if the zeros cut a character in two. A file that stops being UTF-8 before that, such as one in UTF-16 with its byte order mark, is refused as not UTF-8.
- A mistake in a file or an option is reported ahead of a `--calls` that's too high. If the system gives no limit on open files, no run is refused for it, and if it doesn't list them in /proc, inherited ones aren't counted.
- The margin of open files allows a call two addresses, though it tries up to four while a host is slow to accept. So a run that's near its limit could still use up its files on a host with more.
- A line of text that looks like a cue's times, even mistyped ones, makes the file malformed, since a blank line is probably missing. A well-formed time or `-->` looks like that if there's any other sign with it. So do three lesser signs: a bare number on the line before, another arrow such as `->` or a `-` at the end, or a time such as 0:00:02.
- That goes for a line that could be text too, so a real caption such as `10:30:00 -> 11:00:00` has to be reworded. Times that are further gone, such as `00:00:02 - 00:00:03` or ones in full-width digits, are read as text if the blank line before them is missing.
- Only settings may follow a cue's end time on its line, and they're ignored. They are SubRip's `X1`, `X2`, `Y1` and `Y2` and WebVTT's `align`, `line`, `position`, `size` and `vertical`, each with a number or one of WebVTT's keywords, as in `X1:40` or `align:start`.
- `starts before cue N` comes first on a cue's line, and any overlap is still reported after it. The cue before is compared whatever its own faults, and equal starts are in order.
- Of two overlapping cues, the later in the file fails and names the other. A cue may start at the very millisecond when another ends. If it overlaps several, the finding names the nearest one before it in the file whose overlap isn't accepted. Only that one is offered, so accepting it may bring up the next.
- By default a cue is too brief if it's shown for less than 833 ms, which is 20 frames of film.
- A cue that ends when or before it starts is a timing fault and not a malformed file. It overlaps nothing, and any text in it is also too fast to read.
- A character is what a viewer sees as one. Spaces, tabs and punctuation count. Line breaks, spaces at the ends of a line, other control characters, invisible marks and the tags `<b>`, `<i>`, `<s>`, `<u>`, `<font>` and `{\…}` don't.
- Control characters and U+2800 are only left out of the count. The glossary is sent them, an offer quotes them, and a line of them isn't a blank line between cues.
- A tag's name may be followed by attributes such as `color=red`, but not by plain words. So `<I think so>` is text, as is anything else in brackets.
- A cue with no characters fails with `has no text`, after its timing faults and before the glossary's. A lone `♪` is text. The file isn't refused, and the cue can still overlap or be too brief.
- A limit may have one decimal place. A cue that's exactly at it passes, and a reported speed is rounded up.
- Until a language gives up on it, the glossary is asked about every cue, even one that has already failed another check.
- With `--give-up N`, a language stops asking for the rest of the run once N of its cues in a row have had no answer, for any reason. A cue counts once, when its last attempt ends, so the order isn't always the file's. Any answer starts the count again, even on a retry or with unapproved terms.
- Cues that are being asked about when a language gives up keep all their attempts, and an answer to one doesn't restart the asking. A cue that's only waiting in a queue isn't asked about, even in a canceled pipeline.
- Like `--attempts`, a `--give-up` that's too large for a 64-bit integer is refused as out of range.
- A call that waits for its turn to connect isn't using up its timeout or an attempt. Turns come in order, whatever the language. A cue that's waiting for one when its language gives up isn't asked about, unless it's for a retry.
- No finding names a setting that the editor doesn't have.
- The wait before a retry starts at up to 200 ms and doubles. Retry-After is obeyed, but no wait is over 30 s.
- `starts before cue N`, `ends before it starts`, `no time to read it` and `has no text` are never offered, and no line of an `--accept` file hides them.
- An accepted overlap counts the later cue as accepted. The earlier one has no fault, and passes.
- An acceptance has to be spaced and timed as it's offered, with single spaces and a comma in each time, and nothing may follow it, not even a comment. Its strings may use any of JSON's escapes, except half of a surrogate pair. The language's code has to match in case too.
- `--accept` is refused if it's given twice, even with the same file. Of any other option but `--language`, the last value counts.
- A refusal names the first bad line of the `--accept` file. If the file isn't UTF-8, it names just the file.
- In an offer, a control character has JSON's short escape if there is one, such as `\t`. Anything else that's unsafe to print is written like `\u200f`.
- An acceptance whose cue is still in the file isn't stale, even if the cue no longer has that fault.
- An accepted overlap of two identical cues doesn't go stale when one is deleted, since both of the line's cues match the one that's left. So if the copy comes back, its overlap is still accepted.
- A cancel has to spell the language's code exactly. It's acknowledged on standard error. An ignored line is quoted whole, with its spaces, and with U+FFFD for bytes that aren't UTF-8. The end of standard input cancels nothing.
- A cancel takes no retries from the cues in its pipeline. If the last cue was already admitted, the language is reported as finished.
- Ctrl-C ends the whole run at once, with no summaries.
