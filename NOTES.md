# Notes

There are no open questions about the spec.

## Rules that must always hold
1. Text that passes really fits its box, to the pixel, and text that fits by the allowed breaks is never called an overflow.
2. If a message passes, it also fits with any allowed values typed in place of its blanks. The one exception is that the car drops a value's soft hyphen, which needs no `-`, and so no taller font to lend one.
3. After any saves, the watcher's list is what a complete recheck would find. That holds however far along a chain of languages or of fonts the saved file is. Only what's waiting for a new file, by rule 4, may differ.
4. A file that briefly vanishes, is half written or doesn't parse never clears a problem or changes its save, even if it's a new one.
5. I'm told of a problem when it appears and when it goes, and not in between. It's only called fixed if it really is.
6. Each problem names the save that introduced it, even after later saves and restarts.
7. The watcher never changes my files.
8. A first check never reports a problem that's only there because a file can't be used.
9. Every letter is measured in the nearest font that has it, starting from the font chosen for that language and box.
10. A font's fallbacks never change the verdict on a message that the font can draw by itself.
11. A value breaks only at an ordinary space, and just when the same space would allow a break if the value were typed into the message, with its invisible characters in place. All the values of a neighboring blank have to allow it, so `{a}{b}` with `{a} = x | (` and `{b} = « y` doesn't break there, even after `x`. Text that can't be parted from the blank stays with the value's first or last word.
12. A joiner or a soft hyphen changes no break but the one where it stands.
13. A history that an earlier version wrote still loads.

## Other rules that a user would notice
These are the ones that SPEC.md and README.md don't give.

### Breaks
- A quote doesn't end a word if it comes after a space, an opening bracket or a long dash. A sign, such as `+`, `−`, `±`, `€`, `%` or `°`, is part of the word, as a letter is.
- A hyphen begins a word only at the start of the text, or after `\n`, `\/`, a space or a no-break space.
- A soft hyphen allows a break before any sign but a unit's, as before a letter. Japanese marks that belong to the character before them, such as `ー`, `々` and `゛`, count as closing punctuation there.
- A wide or thin space isn't a space in these rules. It's treated as a hyphen is, and takes room at the end of a line.
- Breaks are found as if invisible characters, such as direction marks, weren't there. The exceptions are a zero-width space (`\/`), a soft hyphen (`\-`), and a joiner, which forbids a break unless there's a space too.
- A few rare pairs that Unicode keeps together can be parted, such as `— —`, or a Tibetan sign and an ideograph.

### Blanks
- A blank has the same value all through a message. The spaces around a value are trimmed, even inside a direction mark.
- A break outside a blank needs all its values to allow it, also where a quote or a hyphen stands between the blank and the break. A value's invisible characters can forbid such a break, but never add one.
- An overflow shows the widest values if they overflow, and otherwise a choice that does, with wider values tried first.

### Measuring
- The car neither kerns nor shapes, so a line's width is the sum of its code points' widths. Text isn't normalized, so a combining accent needs a width of its own.
- Spaces at the end of a line take no room, even a value's. Invisible characters take none, and need no width.
- A message needs every letter that any allowed value does. It needs its spaces, and the `-` of a soft hyphen where it may break, even if the lines that are shown don't draw them, or a blank's values rule that break out. A font that lends any of those counts toward the line height.
- A letter that the whole chain lacks is missing in the chosen font. It counts as 0 pixels wide, so an overflow that's listed beside it is certain.
- Missing text or values hide a message's other problems. After those, so does `no font`.
- A chain of languages ends at one with no file, and a `use` for such a language does nothing, even for those that name it as their fallback. A chain of languages or of fonts ends quietly where it comes round to itself.

### Syntax errors
- These are refused even if both say the same: a repeated message, a font's second `fallback`, a language's second `replace` for one font, and a language that one box's `use` lines name twice.
- So are a `use` before any box, and a tab or another control character in a message.
- A message shows nothing if it has only spaces of any kind, line breaks and invisible characters. That rule isn't applied to a blank's values.
- A history may hold a version with a message that shows nothing, or a comment that reads as a width, from before they were refused. That version stays in use until the file is mended, and its problems keep their saves.

### News and saves
- An overflow that gets better or worse, but is still one, isn't news. Nor is a problem that's still there in another font, or a `no font` that now names another. The list shows its new details and its original save.
- Files are read after 100 ms of quiet, or 2 s at most. Those that are read together count in the order that they last changed, or by name if the disk gives them the same time, and only their net effect is news. A save that changes no byte doesn't count.
- Saves that are made during a wait for a new file count as read together, so a problem names the last of them that tipped it. That's the mending save if the problem couldn't be seen without the file. So a translation that's made too long while its new font is half written is put down to the font.
- Saves that are made while no watcher runs are taken in at the next start. Those that the kernel doesn't report, as on a network disk, are found by a sweep each second, or about 2 s later if they leave the file's size and times as they were.
- If a link is switched to another file, that save has the time of its new target.
- If a new version of the program judges the same files differently, it tells what came or went when it starts, as the "first check".
- After a crash, the last news may be printed again.

### Files that can't be used
- Hidden files, subfolders and other extensions are ignored, but a subfolder that's named like one of the files, such as `old.layout`, is a file that can't be used. So is a link that leads nowhere, or out of the folder, which is waited for without limit.
- A message leads to a new file if the search for its text, its blanks' values, its font or one of its letters gets as far as that file. One that's settled before then doesn't wait, and nor does one whose box or language is gone. While it waits, the list shows its problems as they last were, and a message that's new has none.
- A new file that goes has a grace period too. Its removal isn't a save, so the news then names the save that led to it.
- A first check only waits out that period for a file that was once usable, or that another names as a font or a fallback, which includes in a `use` or a `replace`. Any other counts as removed at once, so if it comes back, its problems name that save.
- The grace period starts again when the watcher does. If the watcher is held up, as by Ctrl-Z or a full pipe, only 2 s of that count, or half the period if that's less.
- Warnings are also given when `check` has no verdict, and while a first check waits. Those about a file that can't be used come from its last good version, if the watcher has one.
- The watcher exits with 2 if its folder goes or can't be listed, if it can't write its list, if fit-report is removed or replaced, if its history is damaged, or if the folder already has a watcher.
