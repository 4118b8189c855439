# Notes

## Open questions
- **The spec gives no format for the log.** README.md defines one. Recording it is left to whatever runs the notebook, and the log is trusted to list all that each run read and changed.
- **The spec doesn't say what today's cells would read.** That's taken from logged runs of the same text. Where no run says, the answer is "can't tell".

## Rules that must always hold
1. Every read is tied to the latest earlier write that it could have seen.
2. Variables never survive a restart, though files do.
3. The replay has every run that fed my result, in the order that I ran them, and no other. That includes a run that failed after it had changed something.
4. The replay runs the text that I ran then, even if I've edited or deleted the cell since.
5. I'm never told that today's notebook repeats my result when it would use different inputs, or when the log can't tell.
6. A damaged log is refused. It's never traced with a line left out.
