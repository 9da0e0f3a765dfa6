# subcheck
subcheck is for a subtitle editor who has to check a film's subtitles before it ships. It checks several languages at once, and lists the cues that need mending. A cue is one piece of text, with the times when it appears and disappears.

A cue passes only if it passes all three checks:
- **Timing** catches a cue that's out of order, overlaps an earlier one or is too brief to see.
- **Reading speed** catches a cue that has more characters a second than your limit for its language, or has no text.
- **Approved wording** asks a glossary service, over HTTP, whether the cue has terms that aren't approved. Slow or failed calls are retried, and a cue that never gets an answer is marked unchecked.

## Checking a film
To try it on the demo's two files, run these commands in the project's folder. They build subcheck, start a small glossary, which needs Python 3, and check English and French.

    stet build
    python3 demo/glossary.py 8080 &
    sleep 1
    tmp/main --glossary http://127.0.0.1:8080 -l en 17 demo/en.srt -l fr 18.5 demo/fr.srt

Each `-l` gives a language's code, its limit in characters a second and its file, which has to be SubRip (.srt) in UTF-8.

subcheck prints a line for each cue that failed or is unchecked, and then a summary of the language. A language's lines are in cue order, though other languages' may come between them.

    en cue 2 at 00:00:03,200 failed: overlaps cue 1; "light house" should be "lighthouse"
    en cue 3 at 00:00:07,000 failed: too brief to see at 400 ms
    en finished 4 cues: 2 passed, 2 failed, 0 unchecked
    fr cue 1 at 00:00:01,000 failed: "e-mail" should be "courriel"
    fr cue 4 at 00:00:08,000 failed: too fast at 19.5 characters a second (limit 18.5)
    fr finished 4 cues: 2 passed, 2 failed, 0 unchecked

The examples below use the same glossary. When you're done, stop it with `kill $!`.

The exit code says how the whole run went. In the demo it's 1.

| Exit code | Meaning |
|-|-|
| 0 | Every cue of every language passed or was accepted |
| 1 | Every cue was checked, and some failed |
| 2 | An option or a file is wrong, or `--calls` is too high, and nothing was checked |
| 3 | Some cues are unchecked, or were left out by a cancel. Others may have failed |
| 4 | The report couldn't be written |

### Canceling a language
To cancel French, type `cancel fr` and Enter while subcheck runs, or write that line to its standard input. French then admits no more cues, finishes those that are already in its pipeline of checks and says where it stopped, while the others carry on. On a longer file, that looks like this:

    fr canceled before cue 17 at 00:00:17,000, after 16 of 50 cues: 16 passed, 0 failed, 0 unchecked

### Running it from a script
**In a shell's loop, add `< /dev/null`.** Otherwise the first run of a `while read film` loop takes the other films' names for commands, and they're never checked. That doesn't change the exit code, but each line that's neither blank nor a command is reported on standard error:

    subcheck: ignored "reel2" on standard input. The only command is: cancel CODE. In a shell's loop, add < /dev/null

Add it to run subcheck in a shell's background too, or the shell will stop it when you next type.

### Options
The three checks run at the same time, joined by queues of limited size. Together they make up a language's pipeline.

| Option | Default | Meaning |
|-|-|-|
| `--min-duration` | 833ms | A cue that's shown for less is too brief. The default is 20 frames of film |
| `--timeout` | 2s | The time limit for each call to the glossary |
| `--attempts` | 3 | The most attempts to get the glossary's answer for a cue |
| `--give-up` | | A language stops asking the glossary once this many of its cues in a row have had no answer |
| `--calls` | 4 | The calls that each language makes at once |
| `--queue-size` | 4 | The size of each queue. A language's pipeline holds at most three times this many cues, plus `--calls` |
| `--offer` | | After a cue's line, print the lines that would accept its faults |
| `--accept` | | A file of such lines, whose faults are hidden. A second `--accept` is refused |

## Accepting a finding
Some findings are deliberate. With `--offer`, a cue's line is followed by a line for each of its faults that can be accepted.

    tmp/main --glossary http://127.0.0.1:8080 --offer -l en 17 demo/en.srt

That prints:

    en cue 2 at 00:00:03,200 failed: overlaps cue 1; "light house" should be "lighthouse"
    accept en overlap 00:00:03,200 --> 00:00:06,000 "<i>Meet me at the light\nhouse at nine.</i>" with 00:00:01,000 --> 00:00:03,500 "Did you get my message?"
    accept en term "light house" 00:00:03,200 --> 00:00:06,000 "<i>Meet me at the light\nhouse at nine.</i>"
    en cue 3 at 00:00:07,000 failed: too brief to see at 400 ms
    accept en brevity 00:00:07,000 --> 00:00:07,400 "Why?"
    en finished 4 cues: 2 passed, 2 failed, 0 unchecked

Copy the ones that you agree with into one file for all languages, and give it as `--accept FILE`. The two options work alone or together.
- You can accept `overlaps`, `too brief to see`, `too fast at` and the glossary's terms. You can never accept `starts before cue N`, `ends before it starts`, `no time to read it` or `has no text`.
- A line accepts just that fault, in that language, for any cue with exactly those times and that text, tags included. Cue numbers, the limits and the glossary's suggested replacement don't matter.
- An overlap is accepted for just that pair, in either order. The report then names the nearest earlier cue whose overlap isn't accepted.
- Accepted faults are neither listed nor offered. A cue whose faults are all accepted gets no line, and the summary counts it apart, as in `2 passed, 1 accepted, 1 failed, 0 unchecked`. But it still needs the glossary's answer, and is unchecked without one.
- A line is stale if its cue, or either of its two, isn't in that language's file. It gets `en acceptance on line 7 matches no cue` just before the summary, which doesn't affect the exit code. Lines for languages outside the run are ignored.

The file is UTF-8, and may have a byte order mark or Windows line endings. Spaces at a line's ends, blank lines and lines that begin with `#` are skipped. Any other line that isn't an acceptance, in any language, stops the run before any call, with a message that names it, as in `ok.txt:3`.

## Giving up on the glossary
When the glossary is down, every cue waits out all of its attempts. With `--give-up N`, a language stops asking for the rest of the run once N of its cues in a row have had no answer. Its remaining cues cause no call and no wait. They still get their timing and reading speed checks, and are unchecked. To see that, call the English file German, which the demo's glossary doesn't know:

    tmp/main --glossary http://127.0.0.1:8080 --give-up 2 --calls 1 -l de 17 demo/en.srt

That prints:

    de cue 1 at 00:00:01,000 unchecked: no answer from the glossary (status 404)
    de cue 2 at 00:00:03,200 unchecked: overlaps cue 1; no answer from the glossary (status 404)
    de cue 3 at 00:00:07,000 unchecked: too brief to see at 400 ms; not asked, since the glossary wasn't answering
    de cue 4 at 00:00:08,000 unchecked: not asked, since the glossary wasn't answering
    de finished 4 cues: 0 passed, 0 failed, 4 unchecked

These are the rules for the count:
- N is a whole number, at least 1. A cue counts once, when its last attempt ends, and any answer starts the count again.
- Cues that are already being asked about keep all their attempts, so with `--calls` above 1, a few more than N may be asked about. An answer to one of them doesn't restart the asking.
- Each language has its own count, so one that the glossary doesn't know can't stop the others from being checked.

## The glossary service
Until a language gives up, subcheck asks about each of its cues, even one that has failed another check. It sends `POST /check` below the `--glossary` address. The text has no formatting tags, and keeps its line breaks. The call changes nothing, so it may be repeated.

    {"language": "fr", "text": "Tu as reçu\nmon e-mail ?"}

The service responds with status 200 and the terms that aren't approved. `approved` is optional, and an empty list passes the cue.

    {"unapproved": [{"term": "e-mail", "approved": "courriel"}]}

The reply needs no length: over http or https, it may end by closing the connection. It's an answer only if all of its JSON came, and as many bytes as it promised.

A timeout, which covers the whole reply, a broken connection, a reply that's unreadable or cut short, and the statuses 408, 429 and 5xx are retried. Any other status, such as a 404 for an unknown language, leaves the cue unchecked at once. If a reused connection closes before any reply, the call is sent once more within the same attempt, so the service may get a question up to twice `--attempts` times.

## What's proved, and what's only tested
A rule that's proved holds for every input, and `stet prove` checks that. One that's only tested has been tried on examples and generated runs, by `stet test --scripts`.

In short, subcheck's decisions are proved: which faults a cue has, whether it passes, which faults are hidden and the order of the report. Most of how it reads and writes text is only tested, and so are its waits and how its tasks work together.

All of the proofs share one gap. **Each step is proved by itself, and no proof follows a cue through the queues from its file to the report.** That's only tested. But every run checks that each cue that entered a pipeline is reported exactly once, and that no language has more verdicts than cues, and it panics if not.

Under each heading below, the list is what's proved.

### Reading a file
- Each paragraph of a file becomes one cue, in order, and the language's pipeline is given all of them.
- A UTF-8 file is malformed if it has a zero byte or no paragraphs, if a paragraph doesn't begin with a number and times, or if a line of text looks like times. Nothing else makes it so.

Splitting the file into lines, reading the times and settings, putting a cue's text together and removing its tags are only tested. So are the line that a refusal names, and deciding what looks like times. A cue with badly mangled times and no blank line before it can still be read as text of the cue before.

### Timing and reading speed
These are about what the checks find, before any accepted fault is hidden. Each fault is always found, and no other cue is blamed for it.
- A cue is out of order if it starts before the cue just before it, which is named. So until one is blamed, all of the starts are in order.
- A cue overlaps if it shares a moment on screen with an earlier cue. The nearest of those is named.
- A cue that's shorter than the minimum is too brief. If it ends before it starts, it's blamed for that instead.
- A cue fails the speed check if it has no characters, which is reported as no text, or if a viewer who reads at the limit can't finish them while it's on screen. A reported speed is the lowest limit that would pass it.

What counts as a character is only tested, on every character in Unicode.

### Asking the glossary
- Every call about a cue sends that cue's text and language.
- A cue that's asked about gets at least one attempt, and no more than `--attempts`.
- An answer is never made up or thrown away. A cue has one exactly when a call got a whole, well-formed reply with status 200, and its terms are that reply's, before any are hidden.

It's only tested that failed calls are retried, and which ones are. So are the timeouts, the waits, the resend within an attempt, the words for a failed call and which replies the HTTP client takes to be whole.

### Giving up
- subcheck gives up exactly when it has counted N cues in a row with no answer, and then for good. So it never does without `--give-up`, or while every cue is answered.
- A cue whose turn comes after that causes no call.
- Any other cue is asked about as usual, and counted once, by how its last attempt ended.

It's only tested that each language has one count of its own, which all of its calls share, and that an unasked cue causes no wait.

### The report
- A cue passes exactly when all three checks passed it. It's unchecked exactly when the glossary didn't answer or wasn't asked.
- A cue that failed or is unchecked gets a single line, which lists its faults that aren't accepted and no others. The glossary's words can't add a line.
- However the glossary's answers arrive, a language's cues are reported and counted in the file's order, with none skipped or repeated.
- The exit code that's worked out from the languages' counts is 3 if a cue is unchecked or was left out. Otherwise it's 1 if any failed, and 0 if none did.

That the report reaches the last cue isn't proved, but is checked on every run. The cue's number and time on its line, the words for each fault and the summary are only tested. So are the codes 2 and 4, and that the program exits with the code that it worked out, from all of the languages.

### Accepting and offering
- A fault is hidden exactly when its kind can be accepted, and a line of the `--accept` file has that language, that fault and that cue's times and text.
- The overlap that's reported is the nearest one whose pair isn't accepted, in either order.
- Accepting never makes a cue count as passed, never fails a good one, and leaves an unchecked one unchecked.
- A line is stale exactly when it names a cue that isn't in the language's file.
- The faults that are picked for a cue's offers are just those on its line that can be accepted, each with the cue's own times and text.

Reading the `--accept` file's lines and printing which are stale are only tested. So are printing each offer after its cue's line, the offers' order and spelling, and that an offered line accepts its fault when you give it back.

### Pipelines and canceling
- Cues enter a pipeline in the file's order, only while it has room, and never once its language is canceled.
- Canceling one language, or filling its pipeline, neither cancels another nor takes its room.
- Each check hands every cue that it takes to the next queue. It adds only its own finding on that cue, made with that language's settings.

Reading a `cancel` and working out the room from `--queue-size` and `--calls` are only tested. So are the tasks and queues that join the stages. That includes that a waiting cue enters once there's room, that a canceled language drains, that languages don't hold each other up, that they take turns to connect, and that the run ends.

### Options and open files
- No check starts unless all of the languages' calls, counted as below, fit in the number that subcheck worked out from the system's limit on open files.
- The `--calls` that it finds in place of yours is the largest that fits, if any does.

Working out that number is only tested. So are the refusal and its message, that the margin is enough, and that a language makes no more calls than were counted. Reading the options, and giving each language its own file and limit, are only tested too.

### How it's tested
The tests in src/scenes/ run the whole program against a fake glossary that stalls, fails and answers out of order. Some compare generated runs with a plain model. Those have up to three languages, each with its own limit, text in several scripts and lines, cancels, offers, acceptances that match or just miss, and `--give-up`. The model only follows giving up with `--calls 1`, and examples cover several calls at once.

The scripts in test/, which need Python 3 and `openssl`, run the built program over real connections.
- real_runs.py runs the demo, a cancel and long films.
- open_files.py stalls all but one language under real limits on open files, by http and https, though only to a host with one address.
- crowding.py runs a healthy language beside 29 that go wrong in several ways, while the glossary is slow to take connections. slow/crowding.py runs that to the end.
- unmarked_end.py cuts replies short at every byte.

## Rare cases and limits

### Wrong times
A cue is out of order if it starts before the one just before it in the file. The later in the file fails and names the other, though either may have the wrong time. A wrong time that leaves the starts in order, such as a later hour on the last cue, isn't caught this way.

### What counts as text
A cue fails with `has no text` if it has only tags, spaces, control characters and invisible marks. The blank braille cell, U+2800, counts as a space.

The tags are `<b>`, `<i>`, `<s>`, `<u>`, `<font>` and `{\…}`, and they take no time to read. Other tags, `&nbsp;` and `\h` are text as written, so they count as characters and the glossary is sent them.

### The limit on open files
All languages share the files that the system lets subcheck open, so it refuses a run whose calls could use them up. The message gives the largest `--calls` that would fit, or says that none would.

Each language counts for `--calls` calls, or for its number of cues if that's less. The hard limit (`ulimit -Hn`) has to allow **two files for each call, and 16 more**, over http or https. So a limit of 256 allows 120 calls, which is 30 languages at the defaults, and one of 1,024 allows 504. A lower soft limit doesn't matter, since subcheck raises it. Leave more room if the glossary's host has over two addresses, since a call that's slow to connect tries up to four at once, and a run that's near its limit could then still use up its files.

If subcheck inherits open files from the program that starts it, fewer calls may fit. Beside the files that are open at its start, there has to be one for each call, a second for each of the first 48 calls, and 8 more.

### A glossary that's slow to take connections
A call that fails loses its connection, so languages whose calls are failing keep opening new ones. To keep them from crowding out the others, subcheck opens about 16 at a time. A language's first calls, and each call after a failed one, wait for their turn before their timeout starts. So failing languages may be slowed, to the pace at which the glossary takes connections. If it takes none for a quarter of `--timeout`, nobody waits.

**There's no cure for a glossary that's too overloaded to answer a language in a separate run.** That's likelier over http, where a connection looks open before the glossary has taken it, so turns hold nothing back. For example, at one connection every 20 ms, 29 languages that get 404 cost a healthy one some of its cues over http, and none over https. Those cues are unchecked, and never pass. Leave out the failing languages, lower `--calls` or raise `--timeout`.
