# Reviews

## 2027-01-07, at 57d20f1
Four bugs, and none of them in the rules of inheritance, moves, cleanup or consolidating.

### What I tried
All of it was typed into the built program in a terminal, at 80 by 24 unless it says otherwise.
- About 550 random trees with locks, empty values and "not set", against a separate model: `c` and
  `C` twice each, the fewest values for `C`, moves with `k` and their counts and refusals, the exact
  export, and undo. Nothing differed.
- Files that are empty, cut short, doubled, reached through a link, read from a pipe, or replaced or
  removed during a session. Two sessions on one file, a missing folder, a closed terminal, and
  exports onto a full disk and onto the tree's hard link.
- Pastes, values with line breaks and escape codes, and screens down to 1 by 1.
- 5,000 computers in one group, 1,000 settings on 600 computers, 9,000 setting names, groups 40 deep
  and values of 100 KB. No command took much over two seconds.

I ran as root, so I read permissions with `ls -l`, and didn't try a folder that can't be written.

### Bugs, worst first
**1. The rescue file of a private tree can be read by everyone.**
- Input: with umask 022, `chmod 600` a copy of examples/office.json and open it in two sessions. Add
  a computer in the first, and then one in the second.
- Right: the rescue file is no more readable than the tree. It holds every value, which may be a
  password, and she never asked for a copy. An ordinary save does keep the tree at 600.
- Seen: the tree is `-rw-------` and its `.rescue-1` is `-rw-r--r--`. It stays after she quits, and
  nothing says that it's readable. The same happens in the working folder, if the tree was in a
  folder of mode 700 that has been renamed.

**2. A typed value can go to another setting, whose name has a space at one end.**
- Input: open this file, and type `s`, `Proxy`, Enter, `new`, Enter and `x`.

      {"nodes": [{"path": "A", "kind": "group", "settings": {"proxy": "old"}},
        {"path": "A/pc1", "kind": "computer", "settings": {" proxy": "x"}},
        {"path": "A/pc2", "kind": "computer"}]}

- Right: A's `proxy` becomes `new`. NOTES.md says that `Proxy` and `proxy` are one setting, and that
  a space at the end of a name makes it another.
- Seen: it's accepted, but both computers still export `proxy` = `old`. A has gained `" proxy"` =
  `new`, which pc2 inherits.
- It also gets past a lock's refusal. If A locks `proxy` and pc1 has `"Proxy "`, typing `Proxy` on
  pc2 is accepted and sets `"Proxy "`. And if the file has only `"proxy "`, typing `proxy` sets that
  one, so the right name can't be entered.

**3. Text that isn't valid Unicode is changed without warning, and different values become one.**
- Input: open this file, and type `c` and `y`. Python's `json.dump` writes such escapes for Latin-1
  bytes that it got from a file name or the environment.

      {"nodes": [{"path": "A", "kind": "group"},
        {"path": "A/p1", "kind": "computer", "settings": {"printer": "B\udcfcro"}},
        {"path": "A/p2", "kind": "computer", "settings": {"printer": "B\udcf6ro"}}]}

- Right: the file is refused and left alone, or both values are kept. NOTES.md says that values are
  exact text, and that a file that isn't valid is refused.
- Seen: the preview says "No computer's settings change." The saved file has one `printer`, on A,
  with U+FFFD for the second letter. Just adding a computer also saves U+FFFD over such a value.

**4. A refusal with a long value can't be read to its end.**
- Input: A holds the computer pc, with `cert` = `mine`, and the group New, which locks `cert` to a
  value of 1,500 characters, as a certificate has. Type `/pc`, Enter, `m`, `new`, Enter and `k`.
- Right: she can reach "but A/pc has mine." README.md says that long values can be read in full.
- Seen: the locked value fills the dialog, beside a scroll bar. ↓, →, Page Down and End do nothing,
  so neither the value's end nor the computer is ever shown.

### For the owner to decide
Each of these was seen, and is as README.md or NOTES.md says or allows.
- **Should work that was saved, and then overwritten or removed by someone else, be rescued?** Add a
  computer, and copy an older version over the file. The warning says "Quit and reopen it." Doing so
  exits with 0 and leaves no rescue file, so the computer is gone. If the file was removed, quitting
  loses the only copy of the whole tree.
- **May a move with `k` replace a group's own lock?** Strict locks `usb` to `blocked`, and its Team
  locks it to `read-only`. Team moves out, and its lock becomes `blocked`. It has a row, but is
  counted as "Takes 1 override." Likewise finance-02 loses its `60 min` if it moves to Berlin and
  back. NOTES.md allows this, but the ticket says "Locks stay".
- **Should a move with `k` drop a default that cleanup would protect?** Team and New have `usb` =
  `blocked`, and Team's two computers have `allowed`. `c` finds nothing. After Team moves into New,
  `c` gives Team `allowed`, so a computer that's added there is no longer blocked.
- **Should cleanup's preview list the groups that would inherit a new value?** If A's only two
  computers have `admin` = `yes`, `c` lifts it into A. A's empty group then has it too, with no row.
- **Should the export be as private as the tree, and refuse a link?** A new one is `-rw-r--r--` when
  the tree is 600. If effective-settings.csv is a link, `x` replaces the file that it leads to.
- **Should an accent that's stored as two characters be spelled out?** A move's preview shows `Büro`
  changing to `Büro`, with nothing to tell them apart.
- **Should undo have a limit?** 200 edits on 500 computers with 40 settings took about 530 MB.
- The open question in NOTES.md stands.

## 2027-01-07, at 8550f18
A second look at the same code, where the review above didn't go. Two more bugs, and neither gives a
computer a wrong value. I didn't try the four above again, and no code has changed since.

### What I tried
All of it was typed into the built program in a terminal, at 80 by 24 unless it says otherwise.
- Cleanup on 1,146 random trees of up to 15 groups, with 1,500 settings each. No computer's value
  changed, nor that of a group with its own, and a second cleanup never found anything.
- The time that `c` takes on trees with hundreds of groups, which gave bug 1.
- Files and folders that can't be written or read, with root's right to ignore modes taken from the
  program. Saves, rescues and retries went as NOTES.md says, also through `..` and a linked folder,
  and with file names that are very long or aren't UTF-8.
- SIGTERM, SIGHUP and a closed terminal around the moment of a save, 174 times. Nothing was lost.
  Ctrl-Z with a change unsaved, and then a changed file or a closed terminal, lost nothing either.
- Files with a repeated or unknown key, a number for a value, a byte-order mark, UTF-16 or Latin-1.
  Editing values that hold line breaks, control characters or 70,000 characters.
- The mouse behind dialogs, keys typed ahead, and 22,800 random keys, clicks and resizes. Nothing
  panicked, and each saved file opened again.

### Bugs, worst first
**1. Cleanup freezes the session for two minutes on 2,000 computers.**
- Input: open the file that this prints, and type `c`. Each room repeats the top group's defaults,
  and its two computers override them.

      import json
      def node(path, kind, value=None):
          settings = {f"s{i}": value for i in range(40)} if value else {}
          return {"path": path, "kind": kind, "settings": settings}
      nodes, path = [node("A", "group", "std")], "A"
      for name in ["Europe", "Berlin", "Campus"]:
          path += "/" + name
          nodes.append(node(path, "group"))
      for r in range(1000):
          nodes.append(node(f"{path}/room{r}", "group", "std"))
          nodes += [node(f"{path}/room{r}/pc{c}", "computer", f"v{r}") for c in range(2)]
      print(json.dumps({"nodes": nodes}))

- Right: an answer within seconds. README.md tests this many computers and settings. `C` takes 0.1
  seconds on this file, and `c` takes 0.3 if the same rooms are directly in A.
- Seen: "Nothing to clean up" after 120 seconds. With 400 rooms, so 800 computers, it takes 11. With
  just one group between A and the 1,000 rooms, it takes 41. Meanwhile nothing says that it's
  working, and Ctrl-C doesn't stop it.
- A change can be lost in that time. Type `a` and `new`, then Enter and `c` together, and close the
  terminal ten seconds later. The computer is in neither the tree nor a rescue file.

**2. A preview can show a changed value as the same text before and after.**
- Input: open this file, and type `/pc`, Enter, `m`, `new` and Enter. New's value has two spaces
  after `--server`, and Old's has one.

      {"nodes": [{"path": "A", "kind": "group"},
        {"path": "A/New", "kind": "group",
          "settings": {"cmd": "C:\\Program Files\\Acme\\agent.exe --server  proxy.london"}},
        {"path": "A/Old", "kind": "group",
          "settings": {"cmd": "C:\\Program Files\\Acme\\agent.exe --server proxy.london"}},
        {"path": "A/Old/pc", "kind": "computer"}]}

- Right: she can see how they differ. README.md says that long values can be read in full, and that
  values which differ by a hidden character look different.
- Seen: it says "1 value changes", both cells are `C:\Program Files\…`, and the text below is:

      A/Old/pc: cmd goes from C:\Program Files\Acme\agent.exe --server
      proxy.london (from Old) to C:\Program Files\Acme\agent.exe --server
      proxy.london (from New).

- The settings panel also hides spaces where a line breaks. On a computer's setting `k`, 42 x's
  followed by `yyyyyy` give the same screen with no space between them, with one and with two.

### For the owner to decide
Each of these was seen, and is as README.md or NOTES.md says or allows.
- **Should a lock that a move copied go away when the branch moves back?** Fin locks `usb` to
  `blocked`. Its Team moves out and back with `k`, and the second preview has no row. Fin then sets
  `allowed` and unlocks it, but Team's computers stay locked to `blocked`. "Locks stay" asks for
  this, yet it's the round trip that the ticket complains of.
- **Should a move's preview say that a lock is left behind?** A computer adopts its way from a group
  that locks `usb` to `blocked` into one that only inherits `blocked`. The preview says "No value
  changes." and has no row, though the value can now be overridden.
- **Should a paste with line breaks be kept, or warned of?** Each break becomes a space without a
  word, so a certificate can't be entered as it is. One that came from the file keeps its breaks.
- **Should Enter, Enter leave "not set" alone?** Accepting the untouched form stores an empty value,
  which is a different one.
- **Should the names of groups and computers show hidden characters, as values do?** `Lab`, and
  `Lab` with a zero-width space, can be in one group. They look the same in the tree, the list of
  destinations and the preview. A name can also be just that character.
- **Should the export for spreadsheets mark values such as `007`, `1.10` and `1-2`?** They're
  written bare, and a spreadsheet usually reads them as numbers or dates. I didn't open one.
- **Should a refused file name the setting whose value isn't text?** For `"timeout": 15`, which a
  script could easily write, it says only `"nodes[0].settings.*": must be a string`.
