# Reviews

## 2027-01-07, after "Let a line break at the spaces in a blank's value"
I found one small bug, and no wrong verdict, lost data or panic.

### Bug
**A subfolder isn't ignored if its name ends in `.layout`, `.font` or `.messages`.**
- Input: a copy of sample/, with an empty subfolder `old.layout` in it.
- Right answer: the sample's three problems, and exit code 1. NOTES.md says "Hidden files, subfolders and other extensions are ignored", and README.md says that the files sit directly in the folder.
- What it did: `check` printed only `old.layout: it's a folder`, and exited with 2. A watcher with no history put off its first check until that is "mended or removed". A running watcher went on, with a warning at the top of its list.
- src/main.tests expects this refusal, so it may be NOTES.md that's wrong.

### For the owner to decide
README.md or NOTES.md allows each of these, but they could hurt a user. Unless it says otherwise, letters are 10 px wide and lines 10 px tall, and those of the font `wide` are 20 px wide.
1. **A mistyped language can make text pass in the wrong font, with no warning.** `Stop` in a 40x10 box overflows with `use wide for en`, but `use wide for eng` gives "0 problems". Likewise if de has `replace sans with wide`, and de-AT has its own `Halt` and says `fallback dee`. Should a name with no file be reported, as a font's is?
2. **A syllable that's narrower than its soft hyphen can cost minutes.** With `i` 5 px wide, in a 200x100 box, take `aaaaaaaaaaaaaaaaaaai\-i\n{b0} {b1} {b2} {b3} {b4} {b5}`, where each blank is `door 10 | door 11 | … | door 39`. It fits, but `check` took 136 s to say so. A watcher prints nothing meanwhile, and took 10 s to stop on SIGTERM. With 30 values each, five blanks took 6 s and four took 0.2 s. The syllable has to fall at the very end of a line, so this should be rare.
3. **Nested quotes can give an overflow for text that reads well.** `„Modus ‚Sport‘“ aktiv` in 80x30 is listed as `"„Modus" / "‚Sport‘“ aktiv"`, though `aktiv` would fit on a third line.
4. **Many phrases cost more than "about as fast".** On 30,000 combinations that each show one blank of 50 or 200 three-word values, `check` took 30 to 40% longer than before the ticket. It took 90% longer (1.3 s against 0.7 s) if the values end in a digit, as `Rear door 2` does. Each was timed once.

### Tried, with nothing found
- 5,000 random messages with phrases, quotes, signs, joiners and `\_` gave the same lines as with their values typed in, in 76 boxes each. In 2,000 more, with several values, whatever passed also passed with each choice typed in.
- 3,000 messages whose values have no ordinary spaces gave the same lines as the build from before the ticket.
- Values with odd spaces and control characters, the largest ranges, widths and boxes, a box of 0x0, and up to 18 blanks that are each shown twice.
- 400 random batches against the real watcher, with saves in place and by rename, files cut short or removed, kills and restarts. The list always matched `check` on the last good files, the news added up to the list, and problems kept their saves.
- A project inside another, linked files and folders, a pipe, CRLF, odd file names, `check` writing into its own folder, a history cut short, and a writer opening a file while it's read. A problems.txt that's linked to a translation left that file as it was.

Not tried: network disks, and files that belong to another user.

## 2027-01-07, a second review of the same program
I looked where the review above didn't, and found three bugs. Letters are 10 px wide and lines 10 px tall, and those of the font `wide` are 20 px wide.

### Bugs
**1. A new file that's half written clears a problem, which is called `fixed` and loses its save.**
- Input: a watcher runs on a layout with `box b 40x10 sans` and `show stop`. de.messages has `replace sans with wide` and `stop = Ha`, and de-AT.messages has `fallback de` and `stop = Ha`. Then, a moment apart:
  1. de-AT's text becomes `Halt`. It overflows, by save 1.
  2. de.messages is copied to de-DE.messages, but the copy lacks its `[end]`, or is still open for writing.
  3. de-AT's first line becomes `fallback de-DE`.
  4. The copy is finished.
- Right answer: no news for de-AT after step 1, and the overflow keeps save 1. `Halt` is in `wide` both before and after, and never fits. NOTES.md says that a file that's half written or doesn't parse never clears a problem (rule 4), that a problem is only called fixed if it really is (5), and that it names the save that introduced it (6).
- What it did: at step 3 it printed `fixed   de-AT a/b stop: overflow, 80x10 px in 40x10 (wide): "Halt"`. The list said "0 problems", with a warning that de-DE.messages was "left out". At step 4 the overflow was `broken` again, and put down to `save 3, de-DE.messages` for good.
- A font does the same. If a box is moved to `sans2` while sans2.font, a copy of sans.font, is still being written, its overflow is `dropped` for `no font sans2`. It comes back under the font's save, and not that of the translation that caused it.
- src/main.tests expects a new bad file to be left out, but there no other file names it.

**2. No line breaks before `°`, so text that fits is called an overflow.**
- Input: `Temperature °C` in 110x20. `Temperature {unit}` with `{unit} = °C | °F` does the same, as do `Temperature\/°C` and `Temperature ℃`.
- Right answer: it fits, as "Temperature" / "°C". NOTES.md says that the car breaks at spaces and where the translator marks a break, and none of its exceptions covers this. It calls `°` a sign, like `+`, `€` and `%`, and not closing punctuation. Rule 1 says that such text is never called an overflow.
- What it did: `overflow, 140x10 px in 110x20: "Temperature °C"`. With `+`, `±`, `€` or `%` in place of `°`, it passes.
- It also keeps `20 °C` whole. The owner may want that, as for `20 %`, but NOTES.md doesn't say so.

**3. Saving many layouts at once takes over a minute, where a complete recheck takes a second or less.**
- Input: 30 languages, 2,000 messages, and 2,000 layouts that each show three of them. That's the 180,000 combinations that README.md gives. Stop the watcher, add a comment to every layout, as a checkout might, and start it again.
- Right answer: about as long as `check`, which took 0.3 s. No verdict changes.
- What it did: it printed nothing for 73 s, and then said that it had rechecked 0 combinations. A running watcher is as slow when every box is made narrower. With the same number of combinations, it took 2 s for 30 layouts, 11 s for 300, 40 s for 1,000 and 72 s for 2,000, against 1 s for `check`. Each was timed once. So it only hurts a project with hundreds of layouts.

### For the owner to decide
1. **Does the car break between a Chinese or Japanese character and a Latin letter or a digit?** `ABS警告` passes in 30x20, and `制限速度128` in 40x20, and the first fits only by such a break. Unicode allows it, but NOTES.md says only "between Chinese or Japanese characters". If the car doesn't, text can pass wrongly.
2. **A value can't have three dots.** `{state} = Connecting... | Ready` makes the whole file unusable, as a bad range. README.md doesn't say so, and there's no escape for it.
3. **A running watcher doesn't put back a deleted history or problems.txt until it has something to record.** If it's stopped before then, the next start lists every problem as new, from the "first check". README.md says that problems.txt "always has the whole list".
4. **Pointing a link at another file gives the save that file's time.** When sans.font was switched from `v1` to `v2`, the save was dated when `v2` was written, which was before the watcher started.
5. **`fallback = de` is taken for a message named `fallback`,** with no warning, so the language has no fallback. It's another way into the first gap of the review above.

### Tried, with nothing found
- 3,000 random ranges gave the same verdicts, sizes and missing letters as their numbers listed one by one. They were negative, padded and decimal, in six kinds of digits, and some fonts lacked a digit.
- The breaks in ordinary warnings in fifteen or so languages, read by eye.
- Standard output on a full disk, and a pipe or a terminal that closed during a round, with and without a signal. No news was lost: what wasn't printed came at the restart.
- `nohup`, `--grace` before the folder, odd paths, the folder's parent being moved, a link to the folder being switched, and a restart with a file name that isn't UTF-8.
- 400 saves left the watcher's open files as they were, and its memory under 5 MB. Five million non-blocking opens of a watched file for writing all succeeded.
- A list of 358,000 problems, where a save took 0.6 s, and blanks with 9,000 Chinese names or 5,000 phrases, where 60 combinations took 3 s at most.

Not tried: network disks, and files that belong to another user.
