# Notes

## Open questions
- **Does "keeps every value" cover groups too?** It's taken to. A move that keeps behavior is
  refused if a lock would change a group's value, even where no computer's would change, since the
  next computer to join that group would get the new value.
- **What if a branch has no value for a setting, and its new parent has one?** The spec lets only a
  lock refuse the move, so an override can say "not set", and the move adds one.
- **What if a branch keeps its behavior as it leaves a lock?** The lock is copied to the top of the
  branch, so the values that it was overruling stay overruled. A single computer gets a plain
  override. Either replaces an overruled value that the moved group or computer had itself.
- **May cleanup add overrides in order to remove more?** It's taken not to. A value isn't lifted
  into a group while a computer inherits that setting from the group or from above it.

## Rules that must always hold
1. The highest lock always wins. Without a lock, a computer takes the nearest value above it.
2. Cleanup never changes the effective value on any computer.
3. A move that promises to keep behavior keeps every value exactly, or is refused with the lock
   that prevents it.
4. A move's preview shows every value that would change, and nothing changes until I accept it.
5. No move loses a computer, or puts a group inside itself.
6. The export lists every computer's settings with their true sources.
7. What I saved is what I get back, and a save never overwrites someone else's changes.
