# subcheck
Checks a film's subtitles in several languages at once. Each language is a SubRip (.srt) file in UTF-8, and its cues pass through three concurrent checks, joined by queues of limited size:

- **Timing** catches a cue that overlaps an earlier one, or is too brief to see.
- **Reading speed** compares characters per second with your limit for that language.
- **Approved wording** asks a glossary service over HTTP. Slow or failed calls are retried, and a cue that never gets an answer is marked unchecked.

## Running it
Build it with `stet build`, start the demo's glossary, and give each language's code, limit and file:

    python3 demo/glossary.py 8080 &
    tmp/main --glossary http://127.0.0.1:8080 -l en 17 demo/en.srt -l fr 18.5 demo/fr.srt

It prints a line for each cue that didn't pass, and then a summary of the language. A language's lines are in cue order, though other languages' may come between them.

    en cue 2 at 00:00:03,200 failed: overlaps cue 1; "light house" should be "lighthouse"
    en cue 3 at 00:00:07,000 failed: too brief to see at 400 ms
    en finished 4 cues: 2 passed, 2 failed, 0 unchecked
    fr cue 1 at 00:00:01,000 failed: "e-mail" should be "courriel"
    fr cue 4 at 00:00:08,000 failed: too fast at 19.5 characters a second (limit 18.5)
    fr finished 4 cues: 2 passed, 2 failed, 0 unchecked

**To cancel a language,** type `cancel fr` and Enter while it runs, or write that line to its standard input. French then admits no more cues, finishes those in its pipeline and says where it stopped, while the others carry on. On a longer file, that looks like this:

    fr canceled before cue 17 at 00:00:17,000, after 16 of 50 cues: 16 passed, 0 failed, 0 unchecked

Since it reads standard input, add `< /dev/null` to run it in a shell's background.

| Option | Default | Meaning |
|-|-|-|
| `--min-duration` | 833ms | A cue that's shown for less is too brief |
| `--timeout` | 2s | The time limit for each call to the glossary |
| `--attempts` | 3 | The most times that the glossary is asked about a cue |
| `--calls` | 4 | The calls that each language makes at once |
| `--queue-size` | 4 | The size of each queue. A language's pipeline holds at most three times this many cues, plus `--calls` |

| Exit code | Meaning |
|-|-|
| 0 | Every cue of every language passed |
| 1 | Every cue was checked, and some failed |
| 2 | An option or a file is wrong, and nothing was checked |
| 3 | Some cues are unchecked, or were left out by a cancel. Others may have failed |
| 4 | The report couldn't be written |

## The glossary service
For each cue, subcheck sends `POST /check` below the `--glossary` address. The text has no formatting tags, and keeps its line breaks. The call changes nothing, so it may be repeated.

    {"language": "fr", "text": "Tu as reçu\nmon e-mail ?"}

The service responds with status 200 and the terms that aren't approved. `approved` is optional, and an empty list passes the cue.

    {"unapproved": [{"term": "e-mail", "approved": "courriel"}]}

A timeout, which covers the whole reply, a broken connection, an unreadable reply and the statuses 408, 429 and 5xx are retried. Any other status, such as a 404 for an unknown language, leaves the cue unchecked at once.

## What's proved, and what's tested
These are proved, each of the module that decides it:
- **Timing.** A cue is blamed for an overlap just when it shares a moment on screen with an earlier one, and is too brief just when it's shorter than the minimum.
- **Speed.** Given its count of characters, a cue passes just when it has none, or a viewer who reads at the limit can finish it. Counting them is only tested.
- **Wording.** A glossary answer always comes from a response with status 200. Reading that response, the timeouts and the retries are only tested.
- **Verdicts.** A cue passes just when all three checks passed it, and is unchecked just when the glossary didn't answer. The exit code for a finished run is 0 just when each language's count of passed cues is all of its cues, with none failed.
- **Order.** The collator lets cues out in order, and skips, repeats and loses none that it was given.
- **Admission.** A language's gate never has more cues outstanding than its capacity, and admits none once it's canceled. A cancel leaves the other languages' gates as they were.

That every admitted cue is reported exactly once is checked on every run.

The rest is only tested: reading files and commands, the report's words, and the tasks and queues that join these parts, which includes that a canceled language drains, that languages don't hold each other up and that the run ends. The tests run the whole program against a fake glossary that stalls, fails and answers out of order, and compare generated runs with a plain model. A script in test/, which needs Python 3, runs the built program over real connections.
