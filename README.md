# subcheck
Checks a film's subtitles in several languages at once. Each language is a SubRip (.srt) file in UTF-8, and its cues pass through three concurrent checks, joined by queues of limited size:

- **Timing** catches a cue that starts before the one just before it in the file, overlaps an earlier one, or is too brief to see. Of two that are out of order, the later in the file fails and names the other, though either may have the wrong time. A wrong time that leaves the starts in order, such as a later hour on the last cue, isn't caught this way.
- **Reading speed** compares characters per second with your limit for that language, and catches a cue that has no text, or only tags, spaces and invisible marks.
- **Approved wording** asks a glossary service over HTTP. Slow or failed calls are retried, and a cue that never gets an answer is marked unchecked.

## Running it
Build it with `stet build`, start the demo's glossary, and give each language's code, limit and file:

    python3 demo/glossary.py 8080 &
    tmp/main --glossary http://127.0.0.1:8080 -l en 17 demo/en.srt -l fr 18.5 demo/fr.srt

It prints a line for each cue that failed or is unchecked, and then a summary of the language. A language's lines are in cue order, though other languages' may come between them.

    en cue 2 at 00:00:03,200 failed: overlaps cue 1; "light house" should be "lighthouse"
    en cue 3 at 00:00:07,000 failed: too brief to see at 400 ms
    en finished 4 cues: 2 passed, 2 failed, 0 unchecked
    fr cue 1 at 00:00:01,000 failed: "e-mail" should be "courriel"
    fr cue 4 at 00:00:08,000 failed: too fast at 19.5 characters a second (limit 18.5)
    fr finished 4 cues: 2 passed, 2 failed, 0 unchecked

**To cancel a language,** type `cancel fr` and Enter while it runs, or write that line to its standard input. French then admits no more cues, finishes those in its pipeline and says where it stopped, while the others carry on. On a longer file, that looks like this:

    fr canceled before cue 17 at 00:00:17,000, after 16 of 50 cues: 16 passed, 0 failed, 0 unchecked

Since it reads standard input, add `< /dev/null` to run it in a shell's background, or the shell will stop it when you next type.

| Option | Default | Meaning |
|-|-|-|
| `--min-duration` | 833ms | A cue that's shown for less is too brief |
| `--timeout` | 2s | The time limit for each call to the glossary |
| `--attempts` | 3 | The most attempts to get the glossary's answer for a cue |
| `--give-up` | | A language stops asking the glossary once this many of its cues in a row have had no answer |
| `--calls` | 4 | The calls that each language makes at once |
| `--queue-size` | 4 | The size of each queue. A language's pipeline holds at most three times this many cues, plus `--calls` |
| `--offer` | | After a cue's line, print the lines that would accept its faults |
| `--accept` | | A file of such lines, whose faults are hidden |

| Exit code | Meaning |
|-|-|
| 0 | Every cue of every language passed or was accepted |
| 1 | Every cue was checked, and some failed |
| 2 | An option or a file is wrong, or `--calls` is too high, and nothing was checked |
| 3 | Some cues are unchecked, or were left out by a cancel. Others may have failed |
| 4 | The report couldn't be written |

### Giving up on the glossary
When the glossary is down, every cue waits out all of its attempts. With `--give-up N`, a language stops asking for the rest of the run once N of its cues in a row have had no answer. Its remaining cues cause no call and no wait. They still get their timing and reading speed checks, and are unchecked:

    en cue 2 at 00:00:04,000 unchecked: no answer from the glossary (status 503)
    en cue 3 at 00:00:07,000 unchecked: not asked, since the glossary wasn't answering
    en cue 4 at 00:00:08,500 unchecked: overlaps cue 3; not asked, since the glossary wasn't answering

- N is a whole number, at least 1. A cue counts once, when its last attempt ends, and any answer starts the count again.
- Cues that are already being asked about keep all their attempts, so with `--calls` above 1, a few more than N may be asked about. An answer to one of them doesn't restart the asking.
- Each language has its own count, so one that the glossary doesn't know can't stop the others from being checked.

### Accepting a finding
Some findings are deliberate. With `--offer`, a cue's line is followed by a line for each of its faults that can be accepted, which are `overlaps`, `too brief to see`, `too fast at` and the glossary's terms:

    en cue 2 at 00:00:03,200 failed: overlaps cue 1; "light house" should be "lighthouse"
    accept en overlap 00:00:03,200 --> 00:00:06,000 "<i>Meet me at the light\nhouse at nine.</i>" with 00:00:01,000 --> 00:00:03,500 "Did you get my message?"
    accept en term "light house" 00:00:03,200 --> 00:00:06,000 "<i>Meet me at the light\nhouse at nine.</i>"
    en cue 3 at 00:00:07,000 failed: too brief to see at 400 ms
    accept en brevity 00:00:07,000 --> 00:00:07,400 "Why?"

Copy the ones that you agree with into one file for all languages, and give it as `--accept FILE`. The two options work alone or together.
- A line accepts just that fault, in that language, for any cue with exactly those times and that text, tags included. Cue numbers, the limits and the glossary's suggested replacement don't matter.
- An overlap is accepted for just that pair, in either order. The report then names the nearest earlier cue whose overlap isn't accepted.
- Accepted faults are neither listed nor offered. A cue whose faults are all accepted gets no line, and the summary counts it apart, as in `2 passed, 1 accepted, 1 failed, 0 unchecked`. But it still needs the glossary's answer, and is unchecked without one.
- A line is stale if its cue, or either of its two, isn't in that language's file. It gets `en acceptance on line 7 matches no cue` just before the summary, which doesn't affect the exit code. Lines for languages outside the run are ignored.

The file is UTF-8, and may have a byte order mark or Windows line endings. Spaces at a line's ends, blank lines and lines that begin with `#` are skipped. Any other line that isn't an acceptance, in any language, stops the run before any call, with a message that names it, as in `ok.txt:3`.

### The limit on open files
All languages share the files that the system lets subcheck open, so it refuses a run whose calls could use them up. The message gives the largest `--calls` that would fit, or says that none would.

Each language counts for `--calls` calls, or for its number of cues if that's less. The hard limit (`ulimit -Hn`) has to allow **two files for each call, and 16 more**, over http or https. So a limit of 256 allows 120 calls, which is 30 languages at the defaults, and one of 1,024 allows 504. A lower soft limit doesn't matter, since subcheck raises it. Leave more room if the glossary's host has over two addresses, since a call that's slow to connect tries up to four at once.

If subcheck inherits open files from the program that starts it, fewer calls may fit. Beside the files that are open at its start, there has to be one for each call, a second for each of the first 48 calls, and 8 more.

## The glossary service
For each cue, until its language gives up, subcheck sends `POST /check` below the `--glossary` address. The text has no formatting tags, and keeps its line breaks. The call changes nothing, so it may be repeated.

    {"language": "fr", "text": "Tu as reçu\nmon e-mail ?"}

The service responds with status 200 and the terms that aren't approved. `approved` is optional, and an empty list passes the cue.

    {"unapproved": [{"term": "e-mail", "approved": "courriel"}]}

A timeout, which covers the whole reply, a broken connection, an unreadable reply and the statuses 408, 429 and 5xx are retried. Any other status, such as a 404 for an unknown language, leaves the cue unchecked at once. If a reused connection closes before any reply, the call is sent once more within the same attempt, so the service may get a question up to twice `--attempts` times.

## What's proved, and what's tested
These are proved. Each ends with where its proof stops. Timing, Speed and Wording are about what the checks find, before any accepted fault is hidden.
- **Files.** Each paragraph of a file becomes one cue, in order, with the times on its second line and all of its other text. A file is refused just when it has no paragraphs, one doesn't begin with a number and times, or a line of text looks like times. A pipeline gets all of a file's cues. Splitting the file into lines, reading the times and settings, putting a cue's text together with and without its tags and deciding what looks like times are only tested, the last with each one-character slip of several kinds. Times that are mangled enough, with no blank line before them, are still read as text.
- **Timing.** A cue is blamed for its start just when that's earlier than the start of the cue just before it, and that cue is named. So until one is blamed, all of the starts are in order. A cue is blamed for an overlap just when it shares a moment on screen with an earlier one, and the nearest such cue is named. It's too brief just when it's shorter than the minimum.
- **Speed.** A cue passes just when it has characters to read, and a viewer who reads at the limit can finish them in its time on screen. It's blamed for having no text just when it has none. A reported speed is the lowest limit that would pass it. Counting its characters is only tested.
- **Wording.** Every call about a cue posts that cue's text and language, and a cue that's asked about has at least one attempt and at most `--attempts`. An answer is the list of terms in a whole, well-formed reply with status 200 to one of those calls, and such a cue is only left without one if no such reply came. The timeouts, the waits, the resend within an attempt and which failures are retried are only tested.
- **Giving up.** A count gives up just when N cues in a row have had no answer, and then for good. So it never does without `--give-up`, or while every cue is answered. A cue goes unasked just when the count has given up by its turn, and then causes no call. Any other cue is asked about as usual, and counted once, by how its last attempt ended. That each language has one count of its own, which its calls share, and that an unasked cue causes no wait, are only tested.
- **Verdicts.** A cue passes just when all three checks passed it, and is unchecked just when the glossary didn't answer or wasn't asked. One that failed or is unchecked gets a single line, which lists each of its faults that isn't hidden and no others, and the glossary's words can't add a line. The words for each fault, and the summary, are only tested.
- **Accepting.** A fault is hidden just when it's of a kind that can be accepted, and a line that was read from the `--accept` file has that language, that fault and that cue's times and text. The overlap that's left is the nearest one whose pair no line has, in either order. Hiding never makes a cue pass or a good one fail, and a cue that the glossary didn't answer for, or wasn't asked about, stays unchecked. The lines that are found stale are just those that name a cue which isn't in the file. Reading the file's lines, and printing the stale ones, are only tested.
- **Offers.** A cue's offers are for just those of the faults on its line that can be accepted, with its own times and text, and they're written together with that line. Their order, their spelling and that an offered line reads back as the same acceptance are only tested, the last with every Unicode character.
- **Exit code.** Given each language's counts, it's 3 just when a cue is unchecked or was left out, and otherwise 1 if any failed and 0 if none did. That `main` returns this for all of the languages, and the codes 2 and 4, are only tested.
- **Order.** The collator lets cues out in order, and skips, repeats and loses none that it was given. Each is printed and counted in that order.
- **Admission.** Each language has a gate of its own, which never has more cues outstanding than its capacity, and admits none once it's canceled. A wait at the gate succeeds just when the gate has admitted the cue. Admitting, reporting or canceling in one language leaves the other gates as they were. Reading a `cancel`, working out the capacity, and that a wait neither hangs nor gives up early are only tested.
- **Open files.** No pipeline starts unless all of the languages' calls, counted as above, fit in the room that was found for them. The search for the largest `--calls` finds one that fits, if any does, and misses no larger one up to yours. Working out the room from the system's limit, that the margin is enough, that a language makes no more calls than were counted, and the refusal and its message are only tested.
- **Stages.** Cues enter in the file's order, each after a wait at its own language's gate has succeeded. Each check passes on every cue that it takes, unless its next queue refuses it, and adds only its own finding on that cue, with that language's settings. The proofs don't follow a cue through a queue, from one task to the next.

These are checked on every run, which panics if one is false: every admitted cue is reported exactly once, and no language has more verdicts than cues.

The rest is only tested: the options, that each language gets its own file and limit, and the tasks and queues that join the stages. That includes that a canceled language drains, that languages don't hold each other up and that the run ends. The tests run the whole program against a fake glossary that stalls, fails and answers out of order. They compare generated runs with a plain model, with up to three languages, each with its own limit, text in several scripts and lines, cancels of any of them, offers, acceptances that match or just miss, and `--give-up`. The model only follows giving up with `--calls 1`, and examples cover several calls at once. The scripts in test/, which need Python 3 and `openssl`, run the built program over real connections. One stalls all but one language under real limits on open files, by http and https, though only to a host with one address.
