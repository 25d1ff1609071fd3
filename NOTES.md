# Notes

## Rules that must always hold
1. The highest lock always wins. Without a lock, a computer takes the nearest value above it.
2. Cleanup never changes the effective value on any computer.
3. A move that promises to keep behavior keeps every value exactly, or is refused with the lock
   that prevents it.
4. A move's preview shows every value that would change, and nothing changes until I accept it.
5. No move loses a computer, or puts a group inside itself.
6. The export lists every computer's settings with their true sources.
7. What I saved is what I get back, and a save never overwrites someone else's changes.
8. Cleanup never changes the value of a group that had its own, however often I run it.
9. Work that can't be saved is in a rescue file, wherever one can be written, and a rescue never
   replaces or removes a file that this session didn't make.
10. No export is written while the tree's file holds someone else's changes.
11. Consolidating never changes a computer's value, a lock, an overruled value, a value that a group
    holds, or anything outside the branch or in an unticked setting. It adds nothing below a lock.
12. Consolidating leaves the fewest stored values that rule 11 allows, so doing it again finds
    nothing in the settings that I accepted.
13. A consolidation changes nothing until `y`, which applies exactly what its preview showed.
14. A move's preview lists every value that it drops, and `y` applies exactly what it showed.
15. A move never drops a lock, a value that's overruled after it, or anything outside the moved
    branch. A move that adopts drops nothing.
16. Nobody but its owner can read a rescue file, from the moment that it exists.
17. A typed value goes to the setting that I named and no other, or is refused.
18. Text in a file that's accepted is never altered by opening and saving it.

## Other rules
- There's one top group, which can be renamed but not moved or deleted.
- A name is unique in its group, whatever its case, so either kind of move is refused if the name is
  taken. A name has no slash, no control character and no space at either end.
- Only a group can lock. Locking an inherited value makes it the group's own.
- A value can't be entered below a lock. One that was already there is kept, shown as overruled, and
  applies again once the lock is gone.
- `Proxy` and `proxy` are one setting. One that's typed in another case takes the spelling that's
  already in use. A file that has both is refused, with each spelling and a path where it's used. An
  accented letter is the same whether it's stored as one character or two, but in the file a space
  at the end of a name makes it another setting.
- Spaces around a typed name are ignored, so it never stands for a setting whose name has a space at
  either end. Such a setting is edited from its own row.
- A file with an empty setting name is refused, with its path.
- A file with an unpaired escape such as `\udcfc` anywhere in it is refused, since that isn't valid
  Unicode. The message quotes the first one as it's written. A real U+FFFD is valid.
- Values are exact text, and an empty one is different from "not set".
- On the screen, a value or a setting's name is put in “quotes” if it's hard to see or could be
  taken for the screen's own words. A character that can't be seen is spelled out, as in ‹U+00A0›.
- A move's preview lists groups as well as computers. It leaves out a value that stays the same and
  only gets another source or lock.
- A move that keeps behavior keeps the values of groups too. So it's refused if a lock would change
  a group's value, even where no computer's would change.
- Every line of that refusal can be read. If it doesn't fit, the help names Down and Up, which
  scroll it by a row. Page Down, Page Up, Home and End work too.
- If the branch has no value for a setting and its new parent has one, that move adds an override
  that says "not set".
- If that move takes the branch out from under a lock, the lock is copied to the top of the branch,
  so the values that it was overruling stay overruled. A single computer gets a plain override.
  Either replaces an overruled value that the moved group or computer had itself.
- That move then drops each value in the branch that's the same as the destination's, held or
  inherited, if its holder would inherit the same value without it, even from a group in the branch.
  "Not set" is the same as no value. Other repeats are left for cleanup.
- A value stays if dropping it would change any value. So if Team has `q`, its pc1 has `p` and the
  destination has `p`, pc1 keeps its `p`.
- So if a computer leaves a lock for a group that supplies the locked value without a lock, its own
  overruled value is dropped, whatever it was, and no override takes its place.
- That move's line counts the dropped values apart from the overrides, as in "Takes 3 overrides and
  drops 1." "No value changes." then goes on the line below.
- Cleanup covers the whole tree. A group with no value of its own takes the commonest value among
  the overrides nearest below it, if two or more that share it can then be dropped. A tie favors the
  value that the group inherits.
- Cleanup never adds overrides in order to remove more. So a value isn't lifted into a group while a
  computer inherits that setting from the group or from above it.
- Cleanup also drops an override that equals what it would inherit. It leaves alone any value that a
  lock overrules.
- A group that has its own value, even "not set", ends a cleanup with that value, held or inherited,
  and a second cleanup finds nothing to do. So a group goes on holding a value that it could inherit
  if, without that, it would lie open to another value that two or more overrides share.
- `c` answers within five seconds on 2,000 computers with 40 settings, in up to 1,000 groups and
  ten levels.
- Of equally small consolidations, the one that gives values to the fewest groups is taken, so a
  setting that can't shrink is left alone. Other ties are settled from the top down: a group takes
  no value if that's as good, else "not set", else the value that's first by Unicode code points.
- A consolidation's summary has a row for each setting that would shrink, with the greatest saving
  first and ties in the settings panel's order. A row counts the branch's stored values, including
  "not set", locks and overruled values. The total above the rows is the whole tree's.
- An unticked setting keeps its row and its numbers, and Enter still lists what ticking it would do.
  `y` does nothing in that list, or while nothing is ticked.
- Undo goes back to the start of the session. Each step keeps a copy of the fleet in memory.
- If a save fails for any reason, a warning stays up and the save is retried. The tree goes at once
  to a rescue file, which the warning names and which is kept up to date. A save that succeeds
  removes it.
- A rescue file's name is the tree's with `.rescue-N` added, where N is the lowest free number
  from 1. It's beside the tree, or in the working folder if that can't be written.
- A rescue file has mode 600, whatever the tree's. If that's changed, it's set again before more
  work goes in. A disk that keeps no modes, such as FAT, still takes a rescue, by rule 9.
- A session keeps one rescue file. If that can no longer be written, one in the other folder takes
  over, and the old one is removed if it can be. If someone else changes or removes it, the session
  makes another. A file counts as the session's for as long as it has the bytes that it was given.
- Quitting unsaved names the rescue file on standard error, and the exit code is 1. The tree is
  printed as JSON only if no rescue file holds its latest version.
- Within three seconds of someone else changing or removing the file, a warning says so and says to
  reopen it. It stays, in dialogs too, until the file has the bytes that this session left there.
  Nothing is reloaded or merged.
- `x` compares the file at that moment, and is refused if it holds someone else's contents. A
  missing file doesn't stop the export. One that can't be read does, and is warned of too.
- A file that isn't valid is refused, and left as it is.
- The export is UTF-8. It has a row for each setting that applies to a computer, or one blank row if
  none does.
- By default it's for spreadsheets, and starts with a byte-order mark so that Excel reads it right.
  A cell that a spreadsheet would run as a formula gets a ' in front. So does such text after a
  comma, a semicolon, a tab or a line break inside a cell. If anything was marked, the notice says
  so and names `--exact`.
- With `--exact` it has the same columns and rows, with no marks and no byte-order mark.
- An export onto the tree's own file is refused, even through a link or while that file is missing.
