# Reviews

## 2027-01-07, after "Let a line break at the spaces in a blank's value"
I found one small bug, and no wrong verdict, lost data or panic.

### Bug
**A subfolder isn't ignored if its name ends in `.layout`, `.font` or `.messages`.**
- Input: a copy of sample/, with an empty subfolder `old.layout` in it.
- Right answer: the sample's three problems, and exit code 1. NOTES.md says "Hidden files, subfolders and other extensions are ignored", and README.md says that the files sit directly in the folder.
- What it did: `check` printed only `old.layout: it's a folder`, and exited with 2. A watcher with no history put off its first check until that is "mended or removed". A running watcher went on, with a warning at the top of its list.
- src/main.tests expects this refusal, so it may be NOTES.md that's wrong.

### For the owner to decide
README.md or NOTES.md allows each of these, but they could hurt a user. Unless it says otherwise, letters are 10 px wide and lines 10 px tall, and those of the font `wide` are 20 px wide.
1. **A mistyped language can make text pass in the wrong font, with no warning.** `Stop` in a 40x10 box overflows with `use wide for en`, but `use wide for eng` gives "0 problems". Likewise if de has `replace sans with wide`, and de-AT has its own `Halt` and says `fallback dee`. Should a name with no file be reported, as a font's is?
2. **A syllable that's narrower than its soft hyphen can cost minutes.** With `i` 5 px wide, in a 200x100 box, take `aaaaaaaaaaaaaaaaaaai\-i\n{b0} {b1} {b2} {b3} {b4} {b5}`, where each blank is `door 10 | door 11 | … | door 39`. It fits, but `check` took 136 s to say so. A watcher prints nothing meanwhile, and took 10 s to stop on SIGTERM. With 30 values each, five blanks took 6 s and four took 0.2 s. The syllable has to fall at the very end of a line, so this should be rare.
3. **Nested quotes can give an overflow for text that reads well.** `„Modus ‚Sport‘“ aktiv` in 80x30 is listed as `"„Modus" / "‚Sport‘“ aktiv"`, though `aktiv` would fit on a third line.
4. **Many phrases cost more than "about as fast".** On 30,000 combinations that each show one blank of 50 or 200 three-word values, `check` took 30 to 40% longer than before the ticket. It took 90% longer (1.3 s against 0.7 s) if the values end in a digit, as `Rear door 2` does. Each was timed once.

### Tried, with nothing found
- 5,000 random messages with phrases, quotes, signs, joiners and `\_` gave the same lines as with their values typed in, in 76 boxes each. In 2,000 more, with several values, whatever passed also passed with each choice typed in.
- 3,000 messages whose values have no ordinary spaces gave the same lines as the build from before the ticket.
- Values with odd spaces and control characters, the largest ranges, widths and boxes, a box of 0x0, and up to 18 blanks that are each shown twice.
- 400 random batches against the real watcher, with saves in place and by rename, files cut short or removed, kills and restarts. The list always matched `check` on the last good files, the news added up to the list, and problems kept their saves.
- A project inside another, linked files and folders, a pipe, CRLF, odd file names, `check` writing into its own folder, a history cut short, and a writer opening a file while it's read. A problems.txt that's linked to a translation left that file as it was.

Not tried: network disks, and files that belong to another user.
