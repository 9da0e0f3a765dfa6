# Notes

## Open questions about the spec
- **Is a cue "failed" or "unchecked" if it has a fault and the glossary never answered for it?** The spec says that one the glossary never answered for is marked unchecked, so it's unchecked. Its faults are listed all the same.
- **Which of two overlapping cues fails?** The one that's later in the file. Its finding names the other.
- **Is a cue that's out of order in the file a timing fault?** The spec names only overlaps and brief cues, so it isn't, unless it overlaps another.
- **How brief is too brief?** The spec gives no figure. The default is 833 ms, which is 20 frames of film, and the editor can change it.

## Rules that must always hold
1. A cue passes only if timing, reading speed and the glossary all passed it. One that the glossary never answered for is marked unchecked.
2. No overlap, no cue too brief to see and no cue too fast to read gets through, and a good cue isn't blamed for one.
3. A language's findings come out in cue order, and every cue that entered the pipeline is accounted for exactly once.
4. Once I cancel a language, none of its cues enters the pipeline. Those already in it are finished, and I'm told where it stopped.
5. Canceling one language, or its glossary calls going wrong, changes nothing in another's report.
6. However slow the glossary is, only a limited number of cues are in the pipeline, and the run ends.
7. The run reports success only if every cue of every language passed.
