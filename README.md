# subcheck
Checks a film's subtitles in several languages at once. Each language is a SubRip (.srt) file in UTF-8, and its cues pass through three concurrent checks, joined by queues of limited size:

- **Timing** catches a cue that starts before the one just before it in the file, overlaps an earlier one, or is too brief to see. Of two that are out of order, the later in the file fails and names the other, though either may have the wrong time. A wrong time that leaves the starts in order, such as a later hour on the last cue, isn't caught this way.
- **Reading speed** compares characters per second with your limit for that language, and catches a cue that has no text, or only tags, spaces, control characters and invisible marks. The blank braille cell, U+2800, counts as a space. `&nbsp;`, `\h` and tags other than `<b>`, `<i>`, `<s>`, `<u>`, `<font>` and `{\…}` are text as written, so they count as characters and the glossary is sent them.
- **Approved wording** asks a glossary service over HTTP. Slow or failed calls are retried, and a cue that never gets an answer is marked unchecked.

## Running it
Build it with `stet build`, start the demo's glossary, and give each language's code, limit and file:

    python3 demo/glossary.py 8080 &
    tmp/main --glossary http://127.0.0.1:8080 -l en 17 demo/en.srt -l fr 18.5 demo/fr.srt

It prints a line for each cue that failed or is unchecked, and then a summary of the language. A language's lines are in cue order, though other languages' may come between them.

    en cue 2 at 00:00:03,200 failed: overlaps cue 1; "light house" should be "lighthouse"
    en cue 3 at 00:00:07,000 failed: too brief to see at 400 ms
    en finished 4 cues: 2 passed, 2 failed, 0 unchecked
    fr cue 1 at 00:00:01,000 failed: "e-mail" should be "courriel"
    fr cue 4 at 00:00:08,000 failed: too fast at 19.5 characters a second (limit 18.5)
    fr finished 4 cues: 2 passed, 2 failed, 0 unchecked

**To cancel a language,** type `cancel fr` and Enter while it runs, or write that line to its standard input. French then admits no more cues, finishes those in its pipeline and says where it stopped, while the others carry on. On a longer file, that looks like this:

    fr canceled before cue 17 at 00:00:17,000, after 16 of 50 cues: 16 passed, 0 failed, 0 unchecked

**In a shell's loop, add `< /dev/null`.** Otherwise the first run of a `while read film` loop takes the other films' names for commands, and they're never checked. That doesn't change the exit code, but each line that's neither blank nor a command is reported on standard error:

    subcheck: ignored "reel2" on standard input. The only command is: cancel CODE. In a shell's loop, add < /dev/null

Add it to run subcheck in a shell's background too, or the shell will stop it when you next type.

| Option | Default | Meaning |
|-|-|-|
| `--min-duration` | 833ms | A cue that's shown for less is too brief |
| `--timeout` | 2s | The time limit for each call to the glossary |
| `--attempts` | 3 | The most attempts to get the glossary's answer for a cue |
| `--give-up` | | A language stops asking the glossary once this many of its cues in a row have had no answer |
| `--calls` | 4 | The calls that each language makes at once |
| `--queue-size` | 4 | The size of each queue. A language's pipeline holds at most three times this many cues, plus `--calls` |
| `--offer` | | After a cue's line, print the lines that would accept its faults |
| `--accept` | | A file of such lines, whose faults are hidden. A second `--accept` is refused |

| Exit code | Meaning |
|-|-|
| 0 | Every cue of every language passed or was accepted |
| 1 | Every cue was checked, and some failed |
| 2 | An option or a file is wrong, or `--calls` is too high, and nothing was checked |
| 3 | Some cues are unchecked, or were left out by a cancel. Others may have failed |
| 4 | The report couldn't be written |

### Giving up on the glossary
When the glossary is down, every cue waits out all of its attempts. With `--give-up N`, a language stops asking for the rest of the run once N of its cues in a row have had no answer. Its remaining cues cause no call and no wait. They still get their timing and reading speed checks, and are unchecked:

    en cue 2 at 00:00:04,000 unchecked: no answer from the glossary (status 503)
    en cue 3 at 00:00:07,000 unchecked: not asked, since the glossary wasn't answering
    en cue 4 at 00:00:08,500 unchecked: overlaps cue 3; not asked, since the glossary wasn't answering

- N is a whole number, at least 1. A cue counts once, when its last attempt ends, and any answer starts the count again.
- Cues that are already being asked about keep all their attempts, so with `--calls` above 1, a few more than N may be asked about. An answer to one of them doesn't restart the asking.
- Each language has its own count, so one that the glossary doesn't know can't stop the others from being checked.

### Accepting a finding
Some findings are deliberate. With `--offer`, a cue's line is followed by a line for each of its faults that can be accepted, which are `overlaps`, `too brief to see`, `too fast at` and the glossary's terms:

    en cue 2 at 00:00:03,200 failed: overlaps cue 1; "light house" should be "lighthouse"
    accept en overlap 00:00:03,200 --> 00:00:06,000 "<i>Meet me at the light\nhouse at nine.</i>" with 00:00:01,000 --> 00:00:03,500 "Did you get my message?"
    accept en term "light house" 00:00:03,200 --> 00:00:06,000 "<i>Meet me at the light\nhouse at nine.</i>"
    en cue 3 at 00:00:07,000 failed: too brief to see at 400 ms
    accept en brevity 00:00:07,000 --> 00:00:07,400 "Why?"

Copy the ones that you agree with into one file for all languages, and give it as `--accept FILE`. The two options work alone or together.
- A line accepts just that fault, in that language, for any cue with exactly those times and that text, tags included. Cue numbers, the limits and the glossary's suggested replacement don't matter.
- An overlap is accepted for just that pair, in either order. The report then names the nearest earlier cue whose overlap isn't accepted.
- Accepted faults are neither listed nor offered. A cue whose faults are all accepted gets no line, and the summary counts it apart, as in `2 passed, 1 accepted, 1 failed, 0 unchecked`. But it still needs the glossary's answer, and is unchecked without one.
- A line is stale if its cue, or either of its two, isn't in that language's file. It gets `en acceptance on line 7 matches no cue` just before the summary, which doesn't affect the exit code. Lines for languages outside the run are ignored.

The file is UTF-8, and may have a byte order mark or Windows line endings. Spaces at a line's ends, blank lines and lines that begin with `#` are skipped. Any other line that isn't an acceptance, in any language, stops the run before any call, with a message that names it, as in `ok.txt:3`.

### The limit on open files
All languages share the files that the system lets subcheck open, so it refuses a run whose calls could use them up. The message gives the largest `--calls` that would fit, or says that none would.

Each language counts for `--calls` calls, or for its number of cues if that's less. The hard limit (`ulimit -Hn`) has to allow **two files for each call, and 16 more**, over http or https. So a limit of 256 allows 120 calls, which is 30 languages at the defaults, and one of 1,024 allows 504. A lower soft limit doesn't matter, since subcheck raises it. Leave more room if the glossary's host has over two addresses, since a call that's slow to connect tries up to four at once.

If subcheck inherits open files from the program that starts it, fewer calls may fit. Beside the files that are open at its start, there has to be one for each call, a second for each of the first 48 calls, and 8 more.

### A glossary that's slow to take connections
A call that fails loses its connection, so languages whose calls are failing keep opening new ones. To keep them from crowding out the others, subcheck opens about 16 at a time. A language's first calls, and each call after a failed one, wait for their turn before their timeout starts. So failing languages may be slowed, to the pace at which the glossary takes connections. If it takes none for a quarter of `--timeout`, nobody waits.

**There's no cure for a glossary that's too overloaded to answer a language in a separate run.** That's likelier over http, where a connection looks open before the glossary has taken it, so turns hold nothing back. For example, at one connection every 20 ms, 29 languages that get 404 cost a healthy one some of its cues over http, and none over https. Those cues are unchecked, and never pass. Leave out the failing languages, lower `--calls` or raise `--timeout`.

## The glossary service
For each cue, until its language gives up, subcheck sends `POST /check` below the `--glossary` address. The text has no formatting tags, and keeps its line breaks. The call changes nothing, so it may be repeated.

    {"language": "fr", "text": "Tu as reçu\nmon e-mail ?"}

The service responds with status 200 and the terms that aren't approved. `approved` is optional, and an empty list passes the cue.

    {"unapproved": [{"term": "e-mail", "approved": "courriel"}]}

The reply needs no length: over http or https, it may end by closing the connection. It's an answer only if all of its JSON came, and as many bytes as it promised.

A timeout, which covers the whole reply, a broken connection, a reply that's unreadable or cut short, and the statuses 408, 429 and 5xx are retried. Any other status, such as a 404 for an unknown language, leaves the cue unchecked at once. If a reused connection closes before any reply, the call is sent once more within the same attempt, so the service may get a question up to twice `--attempts` times.

## What's proved, and what's tested
Each rule below is proved, apart from what it calls only tested. They all share one gap: **each step is proved by itself, and no proof follows a cue through the queues from its file to the report.** That's only tested, though every run also checks that each cue that entered a pipeline is reported exactly once, and that no language has more verdicts than cues. It panics if not.

Timing, Speed and Wording are about what the checks find, before any accepted fault is hidden.
- **Files.** Each paragraph of a file becomes one cue, in order, and the language's pipeline is given all of them. A file is malformed just when it has a zero byte or no paragraphs, a paragraph doesn't begin with a number and times, or a line of text looks like times.
  - Only tested: the line that a refusal names, splitting the file into lines, reading the times and settings, putting a cue's text together, removing its tags and deciding what looks like times. A cue with badly mangled times and no blank line before it is still read as text of the cue before.
- **Timing.** A cue is blamed for its start just when it starts before the cue just before it, which is named. So until one is blamed, all of the starts are in order. It's blamed for an overlap just when it shares a moment on screen with an earlier cue, and the nearest of those is named. It's too brief just when it's shorter than the minimum.
- **Speed.** A cue passes just when it has characters, and a viewer who reads at the limit can finish them while it's on screen. It's blamed for having no text just when it has no characters. A reported speed is the lowest limit that would pass it.
  - Only tested: what counts as a character. Every Unicode character is tried.
- **Wording.** Every call about a cue sends that cue's text and language. A cue that's asked about gets from one to `--attempts` attempts. Its answer is never made up or thrown away: it has one just when a call got a whole, well-formed reply with status 200, and its terms are that reply's.
  - Only tested: which replies the HTTP client takes to be whole, the words for a failed call, that it's retried and which ones are, the timeouts, the waits and the resend within an attempt.
- **Giving up.** subcheck gives up just when it has counted N cues in a row with no answer, and then for good. So it never does without `--give-up`, or while every cue is answered. A cue whose turn comes after that causes no call. Any other cue is asked about as usual, and counted once, by how its last attempt ended.
  - Only tested: that each language has one count of its own, which all of its calls share, and that an unasked cue causes no wait.
- **Verdicts.** A cue passes just when all three checks passed it. It's unchecked just when the glossary didn't answer or wasn't asked. One that failed or is unchecked gets a single line, which lists its faults that aren't accepted and no others. The glossary's words can't add a line.
  - Only tested: the cue's number and time on its line, the words for each fault, and the summary.
- **Accepting.** A fault is hidden just when its kind can be accepted, and a line of the `--accept` file has that language, that fault and that cue's times and text. The overlap that's reported is the nearest one whose pair isn't accepted, in either order. Accepting never makes a cue count as passed, never fails a good one, and leaves an unchecked one unchecked. A line is stale just when it names a cue that isn't in the language's file.
  - Only tested: reading the `--accept` file's lines, and printing which are stale.
- **Offers.** The faults that are picked for a cue's offers are just those on its line that can be accepted, each with the cue's own times and text.
  - Only tested: that each is then printed after the cue's line, their order and spelling, and that an offered line accepts its fault when you give it back.
- **Exit code.** The code that's worked out from the languages' counts is 3 just when a cue is unchecked or was left out. Otherwise it's 1 if any failed, and 0 if none did.
  - Only tested: that the program exits with that code, from all of the languages, and the codes 2 and 4.
- **Order.** However the glossary's answers arrive, a language's cues are reported and counted in the file's order, with none skipped or repeated. That the report reaches the last one is checked on every run.
- **Canceling and room.** Cues enter a pipeline in the file's order, only while it has room, and never once its language is canceled. Canceling one language, or filling its pipeline, neither cancels another nor takes its room.
  - Only tested: reading a `cancel`, working out the room from `--queue-size` and `--calls`, and that a cue that's waiting does enter once there's room.
- **Open files.** No check starts unless all of the languages' calls, counted as above, fit in the number that subcheck worked out from the system's limit. The `--calls` that it finds in place of yours is the largest that fits, if any does.
  - Only tested: working out that number, that its margin is enough, that a language makes no more calls than were counted, and the refusal and its message.
- **Between the checks.** Each check hands every cue that it takes to the next queue, and adds only its own finding on that cue, made with that language's settings.

The rest is only tested: the options, that each language gets its own file and limit, and the tasks and queues that join the stages. That includes that a canceled language drains, that languages don't hold each other up, taking turns to connect, and that the run ends. The tests run the whole program against a fake glossary that stalls, fails and answers out of order. They compare generated runs with a plain model, with up to three languages, each with its own limit, text in several scripts and lines, cancels of any of them, offers, acceptances that match or just miss, and `--give-up`. The model only follows giving up with `--calls 1`, and examples cover several calls at once. The scripts in test/, which need Python 3 and `openssl`, run the built program over real connections. One stalls all but one language under real limits on open files, by http and https, though only to a host with one address. Another runs a healthy language beside 29 that go wrong in several ways, while the glossary is slow to take connections, and slow/crowding.py runs that to the end. A third cuts replies short at every byte.
