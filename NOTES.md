# Notes

## Open questions about the spec
- **Where does the car's own software break lines?** The spec doesn't say. We follow Unicode's rules (UAX #14), but never break after a slash or inside a blank's value. Both exceptions can only add overflows.
- **Does the car kern or shape letters?** We assume not: a line's width is the sum of its code points' widths. Text isn't normalized, so a combining accent needs a width of its own.
- **How long is "briefly"?** A file that has been gone for a minute counts as deleted, and `--grace` changes that. A file that doesn't parse is waited for without limit.

## Rules that must always hold
1. Text that passes really fits its box, to the pixel, and text that could be wrapped to fit is never called an overflow.
2. If a message passes, it fits with every value that its blanks allow.
3. After any saves, the watcher's list is what a complete recheck would find. That includes every language that borrows from an edited fallback.
4. A file that briefly vanishes, is half written or doesn't parse never clears a problem.
5. I'm told of a problem when it appears and when it goes, and not in between. It's only called fixed if it really is.
6. Each problem names the save that introduced it, even after later saves and restarts.
7. The watcher never changes my files.
