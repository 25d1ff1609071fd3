# Reviews

## 2027-01-07, at 57d20f1
Four bugs, and none of them in the rules of inheritance, moves, cleanup or consolidating.

### What I tried
All of it was typed into the built program in a terminal, at 80 by 24 unless it says otherwise.
- About 550 random trees with locks, empty values and "not set", against a separate model: `c` and
  `C` twice each, the fewest values for `C`, moves with `k` and their counts and refusals, the exact
  export, and undo. Nothing differed.
- Files that are empty, cut short, doubled, reached through a link, read from a pipe, or replaced or
  removed during a session. Two sessions on one file, a missing folder, a closed terminal, and
  exports onto a full disk and onto the tree's hard link.
- Pastes, values with line breaks and escape codes, and screens down to 1 by 1.
- 5,000 computers in one group, 1,000 settings on 600 computers, 9,000 setting names, groups 40 deep
  and values of 100 KB. No command took much over two seconds.

I ran as root, so I read permissions with `ls -l`, and didn't try a folder that can't be written.

### Bugs, worst first
**1. The rescue file of a private tree can be read by everyone.**
- Input: with umask 022, `chmod 600` a copy of examples/office.json and open it in two sessions. Add
  a computer in the first, and then one in the second.
- Right: the rescue file is no more readable than the tree. It holds every value, which may be a
  password, and she never asked for a copy. An ordinary save does keep the tree at 600.
- Seen: the tree is `-rw-------` and its `.rescue-1` is `-rw-r--r--`. It stays after she quits, and
  nothing says that it's readable. The same happens in the working folder, if the tree was in a
  folder of mode 700 that has been renamed.

**2. A typed value can go to another setting, whose name has a space at one end.**
- Input: open this file, and type `s`, `Proxy`, Enter, `new`, Enter and `x`.

      {"nodes": [{"path": "A", "kind": "group", "settings": {"proxy": "old"}},
        {"path": "A/pc1", "kind": "computer", "settings": {" proxy": "x"}},
        {"path": "A/pc2", "kind": "computer"}]}

- Right: A's `proxy` becomes `new`. NOTES.md says that `Proxy` and `proxy` are one setting, and that
  a space at the end of a name makes it another.
- Seen: it's accepted, but both computers still export `proxy` = `old`. A has gained `" proxy"` =
  `new`, which pc2 inherits.
- It also gets past a lock's refusal. If A locks `proxy` and pc1 has `"Proxy "`, typing `Proxy` on
  pc2 is accepted and sets `"Proxy "`. And if the file has only `"proxy "`, typing `proxy` sets that
  one, so the right name can't be entered.

**3. Text that isn't valid Unicode is changed without warning, and different values become one.**
- Input: open this file, and type `c` and `y`. Python's `json.dump` writes such escapes for Latin-1
  bytes that it got from a file name or the environment.

      {"nodes": [{"path": "A", "kind": "group"},
        {"path": "A/p1", "kind": "computer", "settings": {"printer": "B\udcfcro"}},
        {"path": "A/p2", "kind": "computer", "settings": {"printer": "B\udcf6ro"}}]}

- Right: the file is refused and left alone, or both values are kept. NOTES.md says that values are
  exact text, and that a file that isn't valid is refused.
- Seen: the preview says "No computer's settings change." The saved file has one `printer`, on A,
  with U+FFFD for the second letter. Just adding a computer also saves U+FFFD over such a value.

**4. A refusal with a long value can't be read to its end.**
- Input: A holds the computer pc, with `cert` = `mine`, and the group New, which locks `cert` to a
  value of 1,500 characters, as a certificate has. Type `/pc`, Enter, `m`, `new`, Enter and `k`.
- Right: she can reach "but A/pc has mine." README.md says that long values can be read in full.
- Seen: the locked value fills the dialog, beside a scroll bar. ↓, →, Page Down and End do nothing,
  so neither the value's end nor the computer is ever shown.

### For the owner to decide
Each of these was seen, and is as README.md or NOTES.md says or allows.
- **Should work that was saved, and then overwritten or removed by someone else, be rescued?** Add a
  computer, and copy an older version over the file. The warning says "Quit and reopen it." Doing so
  exits with 0 and leaves no rescue file, so the computer is gone. If the file was removed, quitting
  loses the only copy of the whole tree.
- **May a move with `k` replace a group's own lock?** Strict locks `usb` to `blocked`, and its Team
  locks it to `read-only`. Team moves out, and its lock becomes `blocked`. It has a row, but is
  counted as "Takes 1 override." Likewise finance-02 loses its `60 min` if it moves to Berlin and
  back. NOTES.md allows this, but the ticket says "Locks stay".
- **Should a move with `k` drop a default that cleanup would protect?** Team and New have `usb` =
  `blocked`, and Team's two computers have `allowed`. `c` finds nothing. After Team moves into New,
  `c` gives Team `allowed`, so a computer that's added there is no longer blocked.
- **Should cleanup's preview list the groups that would inherit a new value?** If A's only two
  computers have `admin` = `yes`, `c` lifts it into A. A's empty group then has it too, with no row.
- **Should the export be as private as the tree, and refuse a link?** A new one is `-rw-r--r--` when
  the tree is 600. If effective-settings.csv is a link, `x` replaces the file that it leads to.
- **Should an accent that's stored as two characters be spelled out?** A move's preview shows `Büro`
  changing to `Büro`, with nothing to tell them apart.
- **Should undo have a limit?** 200 edits on 500 computers with 40 settings took about 530 MB.
- The open question in NOTES.md stands.
