# Notes

## Open questions
- **Is the export for spreadsheets or for scripts?** It's taken to be for spreadsheets, so text that
  could run as a formula is marked, and `ALL,-SSLv2` is written as `ALL,'-SSLv2`. A script that
  applied those values would get them wrong. The alternative is exact text, with no marks.
- **Where should work go if it can't be saved?** It's printed at the end. At 500 computers that's
  more than a terminal may keep, and if the terminal has closed, it's lost. The alternative is a
  rescue file beside the tree, which the program would need leave to write.
- **Should a session notice that someone else has changed the file?** It only does at its next save.
  Until then it shows, previews and exports the tree that it opened, with no warning.
- **Are `Proxy` and `proxy` in the file one setting?** They're taken to be two, so a lock on one
  doesn't hold the other. The alternative is to refuse a file that has both.
- **May cleanup replace a group's own value?** It's taken to, if no computer inherits that value.
  So a default of `blocked` that every computer overrides can become `allowed`, for empty subgroups
  and later computers too. The preview shows the group's change.
- **Does "keeps every value" cover groups too?** It's taken to. A move that keeps behavior is
  refused if a lock would change a group's value, even where no computer's would change, since the
  next computer to join that group would get the new value.
- **What if a branch has no value for a setting, and its new parent has one?** The spec lets only a
  lock refuse the move, so an override can say "not set", and the move adds one.
- **What if a branch keeps its behavior as it leaves a lock?** The lock is copied to the top of the
  branch, so the values that it was overruling stay overruled. A single computer gets a plain
  override. Either replaces an overruled value that the moved group or computer had itself.
- **May cleanup add overrides in order to remove more?** It's taken not to. A value isn't lifted
  into a group while a computer inherits that setting from the group or from above it.

## Rules that must always hold
1. The highest lock always wins. Without a lock, a computer takes the nearest value above it.
2. Cleanup never changes the effective value on any computer.
3. A move that promises to keep behavior keeps every value exactly, or is refused with the lock
   that prevents it.
4. A move's preview shows every value that would change, and nothing changes until I accept it.
5. No move loses a computer, or puts a group inside itself.
6. The export lists every computer's settings with their true sources.
7. What I saved is what I get back, and a save never overwrites someone else's changes.

## Other rules
- There's one top group, which can be renamed but not moved or deleted.
- A name is unique in its group, whatever its case, so either kind of move is refused if the name is
  taken. A name has no slash, no control character and no space at either end.
- Only a group can lock. Locking an inherited value makes it the group's own.
- A value can't be entered below a lock. One that was already there is kept, shown as overruled, and
  applies again once the lock is gone.
- A setting that's typed in another case takes the spelling that's already in use. In the file, a
  setting's name is exact. Values are exact text, and an empty one is different from "not set".
- On the screen, a value or a setting's name is put in “quotes” if it's hard to see or could be
  taken for the screen's own words. A character that can't be seen is spelled out, as in ‹U+00A0›.
- A move's preview lists groups as well as computers. It leaves out a value that stays the same and
  only gets another source or lock.
- Cleanup covers the whole tree. A group takes the commonest value among the overrides nearest below
  it, if two or more share it, and a tie favors the value that the group has. So a group's own value
  can change, and with it what a computer that's added later gets.
- Cleanup also drops an override that equals what it would inherit. It leaves alone any value that a
  lock overrules.
- Undo goes back to the start of the session. Each step keeps a copy of the fleet in memory.
- If a save fails, or someone else has changed the file, a warning stays up and the save is retried.
  If it still fails at the end, the tree is printed as JSON and the exit code is 1.
- A file that isn't valid is refused, and left as it is.
- The export has a row for each setting that applies to a computer, or one blank row if none does. A
  cell that a spreadsheet would run as a formula gets a ' in front. So does such text after a comma,
  a semicolon, a tab or a line break inside a cell.
- The export is UTF-8, and starts with a byte-order mark so that Excel knows.
- An export onto the tree's own file is refused, even through a link or while that file is missing.
