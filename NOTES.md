# Notes

## Rules that must always hold
1. The highest lock always wins. Without a lock, a computer takes the nearest value above it.
2. Cleanup never changes the effective value on any computer, or that of a group that had its own,
   however often I run it.
3. A move that promises to keep behavior keeps every value exactly, or is refused with the lock
   that prevents it.
4. No move loses a computer, or puts a group inside itself. None drops a lock, a value that's
   overruled after it, or anything outside the moved branch, and one that adopts drops nothing.
5. A move's preview shows every value that would change or be dropped. A move or a consolidation
   changes nothing until `y`, which applies exactly what its preview showed.
6. Consolidating never changes a computer's value, a lock, an overruled value, a value that a group
   holds, or anything outside the branch or in an unticked setting. It adds nothing below a lock.
   Within that it leaves the fewest stored values, so doing it again finds nothing in the settings
   that I accepted.
7. A typed value goes to the setting that I named and no other, or is refused.
8. The export lists every computer's settings with their true sources.
9. What I saved is what I get back, and opening and saving never alter an accepted file's text.
10. While the tree's file holds someone else's changes, no save overwrites them and no export is
    written.
11. Work that can't be saved is in a rescue file, wherever one can be written. A rescue never
    replaces or removes a file that this session didn't make.
12. Nobody but its owner can read a rescue file, from the moment that it exists. On a disk that
    keeps no modes, rule 11 comes first.

## Other rules
These are the ones that neither SPEC.md nor README.md gives.

### Names and values
- There's one top group, which can be renamed but not deleted.
- A name is unique in its group, whatever its case. It isn't blank, and has no slash, no control
  character and no space at either end.
- Locking an inherited value makes it the group's own.
- A value that was already there when a higher group locked it is kept, shown as overruled, and
  applies again once the lock is gone.
- Values are exact text. A setting's name is the same whatever its case, and whether an accented
  letter is stored as one character or two. A typed one takes the spelling that's already in use.
- In the file, a space at either end of a name makes it another setting. Spaces around a typed name
  are ignored, so such a setting can only be edited from its own row.
- On the screen, a value or a setting's name is put in “quotes” if it's hard to see or could be
  taken for the screen's own words. A character that can't be seen is spelled out, as in ‹U+00A0›.

### Moves
- A move's preview lists groups as well as computers, and leaves out a value that only gets another
  source.
- A move that keeps behavior is refused if a lock would change a group's value, even where no
  computer's would change.
- Every line of that refusal can be read. If it doesn't fit, the help names Down and Up, which
  scroll it by a row. Page Down, Page Up, Home and End work too.
- If the branch has no value for a setting and its new parent has one, that move adds an override
  that says "not set".
- If that move takes the branch out from under a lock, the lock is copied to the top of the branch,
  so the values that it was overruling stay overruled. A single computer gets a plain override, or
  none if its new group supplies that value. Either way, an overruled value or lock that the moved
  group or computer had itself is lost.
- The destination supplies a value whether it holds or inherits it. A value stays if dropping it
  would change any: if Team has `q`, its pc1 has `p` and the destination has `p`, pc1 keeps its `p`.
- That move's line counts the dropped values apart from the overrides, as in "Takes 3 overrides and
  drops 1." "No value changes." then goes on the line below.

### Cleanup and consolidating
- In a cleanup, a group with no value of its own takes the commonest value among the overrides
  nearest below it, if two or more that share it can then be dropped. A tie favors the value that
  the group inherits.
- A value isn't lifted into a group while a computer inherits that setting from the group or from
  above it.
- Cleanup also drops an override that equals what it would inherit. But by rule 2, a group goes on
  holding such a value, even "not set", if it would otherwise lie open to another value that two or
  more overrides share.
- Of equally small consolidations, the one that gives values to the fewest groups is taken, so a
  setting that can't shrink is left alone. Other ties are settled from the top down: a group takes
  no value if that's as good, else "not set", else the value that's first by Unicode code points.
- A consolidation's summary has the greatest saving first, and ties in the settings panel's order. A
  row counts the branch's stored values, including "not set", locks and overruled values. The total
  above the rows is the whole tree's.
- An unticked setting keeps its row and its numbers, and Enter still lists what ticking it would do.

### The tree's file and the rescue file
- When a file is refused for a setting's name, the message gives each spelling and a path where it's
  used. For an unpaired escape, it quotes the first one as it's written.
- Within three seconds of someone else changing or removing the file, a warning says so. It stays,
  in dialogs too, until the file has the bytes that this session left there. Nothing is reloaded or
  merged. A file that can't be read is warned of too.
- If a save fails for any reason, a warning stays up and the save is retried. The rescue file is
  written at once, and kept up to date.
- A rescue file's name is the tree's with `.rescue-N` added, where N is the lowest free number
  from 1. It's beside the tree, or in the working folder if that can't be written.
- If its mode is changed, it's set to 600 again before more work goes in.
- A session keeps one rescue file. If that can no longer be written, one in the other folder takes
  over, and the old one is removed if it can be. If someone else changes or removes it, the session
  makes another. A file counts as the session's for as long as it has the bytes that it was given.
- Quitting unsaved names the rescue file on standard error, and the exit code is 1. The tree is
  printed as JSON only if no rescue file holds its latest version.

### The export
- It's UTF-8, and a computer that no setting applies to gets one blank row.
- A formula is marked at the start of a cell, and after a comma, a semicolon, a tab or a line break.
  If anything was marked, the notice says so and names `--exact`.
- `x` is refused if the tree's file can't be read. An export onto that file is refused even through
  a link, or while the file is missing.
