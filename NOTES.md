# Notes

## Open questions about the spec
- **Where does the car's own software break lines?** The spec doesn't say. We allow only the commonest of Unicode's breaks (UAX #14): at spaces, after a hyphen that a letter follows, between Chinese or Japanese characters, and where the translator marks one. We never break before closing punctuation, after opening punctuation, after a hyphen that begins a word or inside a blank's value. A few rare pairs that Unicode keeps together can still be parted, such as `— —`, or a Tibetan sign and an ideograph. Beside a blank, we break only if all its values allow it. A wide or thin space is treated as a hyphen is, and takes room at the end of a line. If the car breaks in more places, some of our overflows are false alarms.
- **Does the car kern or shape letters?** We assume not: a line's width is the sum of its code points' widths. Text isn't normalized, so a combining accent needs a width of its own.
- **How long is "briefly"?** A file that has been gone for a minute counts as deleted, and `--grace` changes that. A file that doesn't parse is waited for without limit.
- **Is a message that shows nothing a problem?** One that's only `\/`, `\n`, `\_` or invisible characters passes, since it fits. It could be refused, as an empty one is. So could a control character in a blank's value, which now just needs a width.
- **Should `# 20` in a font be a width?** It's a comment, so `#` keeps any width that a range gave it. We could refuse such a line, and with it a comment like `# 2027`.
- **Does anyone overwrite a file in place, without emptying it first?** The kernel only says that a file is still being written if it's on a local disk, and the watcher runs as its owner or as root. Otherwise a slow overwrite can be read half done, and may parse. We could wait longer before reading such files.
- **Should a first check wait for every file to parse?** A file that has never parsed is left out, with a warning. If it's a fallback, its borrowers are listed with no text, and are called fixed when it's mended.

## Rules that must always hold
1. Text that passes really fits its box, to the pixel, and text that could be wrapped to fit is never called an overflow.
2. If a message passes, it fits with every value that its blanks allow.
3. After any saves, the watcher's list is what a complete recheck would find. That includes every language that borrows from an edited fallback.
4. A file that briefly vanishes, is half written or doesn't parse never clears a problem.
5. I'm told of a problem when it appears and when it goes, and not in between. It's only called fixed if it really is.
6. Each problem names the save that introduced it, even after later saves and restarts.
7. The watcher never changes my files.

## Other rules that a user would notice
- A message that a box shows but no language in the chain has, a blank with no values and a font with no file are listed as problems too. A message that no box shows isn't checked.
- A chain of fallbacks ends quietly at a language with no file, or where it comes round to itself.
- A borrowed message uses the borrower's own blanks, where it has them.
- An empty or repeated message is a syntax error, and so is a tab or another control character in one.
- A letter is missing if any allowed value needs it. It counts as 0 pixels wide, so an overflow that's listed beside it is certain.
- Spaces at the end of a line take no room. Invisible characters, such as direction marks, take none and need no width, and breaks are found as if they weren't there. The exceptions are a zero-width space (`\/`), which allows a break as a space does, a soft hyphen (`\-`), and a joiner, which forbids one unless there's a space too. A message that may break at a soft hyphen needs a width for `-`, even if a blank's values rule that break out.
- Thai and other scripts that need a dictionary to find their words break only where the translator allows it.
- An overflow that gets better or worse, but is still one, isn't news. The list shows its new size and its original save.
- Problems that are there when a folder is first watched are put down to the "first check". Saves that are made while no watcher runs are taken in at the next start.
- If a new version of the program judges the same files differently, it tells what came or went when it starts, as the "first check".
- Files are read after 100 ms of quiet, or 2 s at most. Those that are read together count in the order that they last changed, or by name if the disk gives them the same time, and only their net effect is news. A save that changes no byte doesn't count.
- A file isn't read while a program has it open for writing, where the kernel can tell.
- Saves that the kernel doesn't report, as on a network disk, are found by a sweep each second. One that leaves the file's size and times as they were is found about 2 s later.
- Hidden files, subfolders and other extensions are ignored. A link that leads nowhere, or out of the folder, can't be read, and is waited for without limit.
- The grace period starts again when the watcher does. If the watcher is held up, as by Ctrl-Z or a full pipe, only 2 s of that count, or half the period if that's less.
- After a crash, the last news may be printed again.
- The watcher exits with 2 if its folder goes or can't be listed, if it can't write its list, if fit-report is removed or replaced, if its history is damaged, or if the folder already has a watcher.
