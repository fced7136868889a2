# Notes

## Rules that must always hold
1. Text that passes really fits its box, to the pixel, and text that fits by the breaks allowed below is never called an overflow.
2. If a message passes, it also fits with any allowed values typed in place of its blanks. The one exception is that the car drops a value's soft hyphen, which needs no `-`, and so no taller font to lend one.
3. After any saves, the watcher's list is what a complete recheck would find. That holds however far along a chain of languages or of fonts the saved file is. Only what's waiting for a new file, by rule 4, may differ.
4. A file that briefly vanishes, is half written or doesn't parse never clears a problem or changes its save, even if it's a new one.
5. I'm told of a problem when it appears and when it goes, and not in between. It's only called fixed if it really is.
6. Each problem names the save that introduced it, even after later saves and restarts.
7. The watcher never changes my files.
8. A first check never reports a problem that's only there because a file can't be used.
9. Every letter is measured in the nearest font that has it, starting from the font chosen for that language and box.
10. A font's fallbacks never change the verdict on a message that the font can draw by itself.
11. A space in a value allows a break just when the same space typed into the message would.
12. A message whose values have no spaces is judged with the widest of each, unbroken.
13. A joiner or a soft hyphen changes no break but the one where it stands.
14. A history that an earlier version wrote still loads.

## Other rules that a user would notice
- The car breaks lines only at the commonest of Unicode's breaks (UAX #14): at spaces, after a hyphen that a letter follows, between Chinese or Japanese characters, between one of those and a Latin letter or a digit, and where the translator marks one. It never breaks before closing punctuation or after opening punctuation. A few rare pairs that Unicode keeps together can be parted, such as `— —`, or a Tibetan sign and an ideograph.
- A quote like `«` or `“` holds on across the space after it, unless it ends a word, which it doesn't after a space, an opening bracket, a long dash or another quote. One like `»` or `”` holds on across the space before it, unless it begins a word. A sign, such as `+`, `−`, `±`, `€`, `%` or `°`, is part of the word, as a letter is.
- No line ends with a hyphen that begins a word, or that ties Hebrew to a word in another script. A hyphen begins a word only at the start of the text, or after `\n`, `\/`, a space or a no-break space.
- After a space or `\/`, a line may begin with `%`, unless a decimal digit of any script comes before that space. `°`, `℃`, `℉`, `‰`, `٪` and `％` break just as `%` does.
- A soft hyphen allows a break before any sign but those seven, as before a letter. Japanese marks that belong to the character before them, such as `ー`, `々` and `゛`, count as closing punctuation there.
- A wide or thin space isn't a space in those rules. It's treated as a hyphen is, and takes room at the end of a line.
- Inside a blank's value, only an ordinary space allows a break: not a hyphen, a wide or thin space, an invisible character, or Chinese or Japanese. Whether it does is decided as in typed text, with the value's invisible characters in place. All the values of a neighboring blank have to allow it, so `{a}{b}` with `{a} = x | (` and `{b} = « y` doesn't break there, even after `x`. Text that can't be parted from the blank stays with the value's first or last word.
- In a value, `\_` is a no-break space, and any other escape is a syntax error. So is `..` anywhere but in a range, so write `…` for three dots.
- A message has to fit with every choice of values, since a narrower one may wrap worse. An overflow shows the widest values if they overflow, and otherwise a choice that does, with wider values tried first.
- A break outside a blank needs all its values to allow it, also where a quote or a hyphen stands between the blank and the break. A blank has the same value all through a message. The spaces around a value are trimmed, even inside a direction mark. A value's invisible characters can forbid a break outside it, but never add one.
- The car neither kerns nor shapes, so a line's width is the sum of its code points' widths. Text isn't normalized, so a combining accent needs a width of its own.
- A message that a box shows but no language in the chain has, a blank with no values and a font with no file are listed as problems too. A message that no box shows isn't checked.
- A chain of languages ends at one with no file, with a warning. A chain of languages or of fonts ends quietly where it comes round to itself.
- A message's font is decided by the nearest language in its chain that has a `use` in the box or a `replace` for the box's font, and by `use` if it has both. That goes for borrowed messages too. The choice is made once, and never applies to a font's fallback.
- A `use` for a language with no file does nothing but give a warning, even for the languages that name it as their fallback.
- Warnings are also given when `check` has no verdict, and while a first check waits. Those about a file that can't be used come from its last good version, if the watcher has one.
- A message's lines are all as tall as the tallest of the chosen font and those that lend it a letter that it needs, with any allowed value. A space counts, and so does the `-` of a soft hyphen, even where the lines that are shown don't draw it.
- If the chosen font has no file, or a letter is still lacking when its chain reaches a font with no file, `no font` with that name is the message's only problem. Missing text or values come before that.
- A letter that the whole chain lacks is missing in the chosen font. An overflow names the chosen font and its lenders, nearest first, unless that's just the box's own font.
- A font's second `fallback`, a language's second `replace` for one font, and a language that one box's `use` lines name twice are syntax errors, even if both say the same. So is a `use` before any box.
- A borrowed message uses the borrower's own blanks, where it has them.
- An empty or repeated message is a syntax error, and so is a tab or another control character in one. A message is empty if it has nothing but spaces of any kind, line breaks and invisible characters. That rule isn't applied to a blank's values.
- A font's line that begins with `#` and would otherwise be a valid width, such as `# 20`, is a syntax error.
- A history may hold a version with such a line, or with a message that shows nothing, from before they were refused. That version stays in use until the file is mended, and its problems keep their saves.
- A letter is missing if any allowed value needs it, and no font in the chain has it. It counts as 0 pixels wide, so an overflow that's listed beside it is certain.
- Spaces at the end of a line take no room, even a value's. Invisible characters, such as direction marks, take none and need no width, and breaks are found as if they weren't there. The exceptions are a zero-width space (`\/`), which allows a break as a space does, a soft hyphen (`\-`), and a joiner, which forbids one unless there's a space too. A message that may break at a soft hyphen needs a width for `-`, even if a blank's values rule that break out.
- Thai and other scripts that need a dictionary to find their words break only where the translator allows it.
- An overflow that gets better or worse, but is still one, isn't news. Nor is a problem that's still there in another font, or a `no font` that now names another. The list shows its new details and its original save.
- A watcher with no history prints no news and writes no history while any file can't be used. Standard error and the list name each such file, and say that the first check is waiting. It's made once all are mended or removed.
- A file that goes during that wait has its grace period if it was ever usable, or if it's a box's font, a language's or a font's fallback, or a font that a `use` or a `replace` names. Any other counts as removed at once, so if it comes back, its problems name that save.
- A message leads to a new file, which has no good version yet, if the search for its text, its blanks' values, its font or one of its letters gets as far as that file. One that's settled before then is reported at once, and so is one whose box or language is gone. While it waits, the list shows its problems as they last were, and a message that's new has none.
- Saves that are made during a wait for a new file count as read together, so a problem names the last of them that tipped it. That's the mending save if the problem couldn't be seen without the file. So a translation that's made too long while its new font is half written is put down to the font.
- A new file that goes has its grace period too. Its removal isn't a save, so the news then names the save that led to it.
- Problems that are there when a folder is first watched are put down to the "first check". Saves that are made while no watcher runs are taken in at the next start.
- If a new version of the program judges the same files differently, it tells what came or went when it starts, as the "first check".
- Files are read after 100 ms of quiet, or 2 s at most. Those that are read together count in the order that they last changed, or by name if the disk gives them the same time, and only their net effect is news. A save that changes no byte doesn't count.
- A file isn't read while a program has it open for writing, where the kernel can tell. Elsewhere a slow overwrite can be read half done, which the owner accepts.
- Saves that the kernel doesn't report, as on a network disk, are found by a sweep each second. One that leaves the file's size and times as they were is found about 2 s later.
- Hidden files, subfolders and other extensions are ignored, but a subfolder that's named like one of the files, such as `old.layout`, is refused as a file that can't be used. A link that leads nowhere, or out of the folder, can't be read, and is waited for without limit.
- "Briefly" is a minute, unless `--grace` says otherwise. A file that doesn't parse is waited for without limit.
- The grace period starts again when the watcher does. If the watcher is held up, as by Ctrl-Z or a full pipe, only 2 s of that count, or half the period if that's less.
- If a link is switched to another file, that save has the time of its new target.
- A list or a history that's deleted while the watcher runs only returns when there's something to record.
- After a crash, the last news may be printed again.
- The watcher exits with 2 if its folder goes or can't be listed, if it can't write its list, if fit-report is removed or replaced, if its history is damaged, or if the folder already has a watcher.
