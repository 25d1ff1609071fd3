# Inherited Settings Organizer

This is a full-screen terminal program for an administrator whose computers get their settings from
nested groups. Each computer takes the nearest value above it, unless a higher group has locked that
setting. Before you move a branch to another group, the program shows every value that would change,
and offers to keep them all with overrides. It can also lift repeated values into groups, and export
every computer's settings with their sources.

## A first move

Build the program, write a small tree and open it:

```sh
stet build
cat > tmp/acme.json <<'END'
{"nodes": [
  {"path": "Acme", "kind": "group", "locks": {"disk_encryption": "on"}},
  {"path": "Acme/Berlin", "kind": "group", "settings": {"language": "de"}},
  {"path": "Acme/Berlin/Design", "kind": "group"},
  {"path": "Acme/Berlin/Design/pc-1", "kind": "computer", "settings": {"printer": "plotter"}},
  {"path": "Acme/London", "kind": "group", "settings": {"language": "en"}}
]}
END
tmp/main tmp/acme.json --export-to tmp/settings.csv
```

1. Type `/design` and Enter to select the group Design.
2. Type `m`, `london` and Enter to preview its move into London. If it adopted its new surroundings,
   `language` would go from `de` to `en` on Design and on pc-1, so the preview says "2 values
   change, on 1 computer and 1 group."
3. Press `k` to keep its behavior instead. The preview says "Takes 1 override. No value changes."
4. Press `y` to move it, `x` to export and `q` to quit.

The move is saved in tmp/acme.json. The export, tmp/settings.csv, shows that pc-1 still has `de`,
which now comes from Design:

```csv
computer,setting,value,is_set,source,is_locked
Acme/London/Design/pc-1,disk_encryption,on,yes,Acme,yes
Acme/London/Design/pc-1,language,de,yes,Acme/London/Design,no
Acme/London/Design/pc-1,printer,plotter,yes,Acme/London/Design/pc-1,no
```

For a larger tree, open a copy of examples/office.json. Try moving its Design into `finance` with
`k`, which two locks refuse, or press `c` to preview a cleanup.

## Using it

| Where | Keys |
|-|-|
| The tree | ↑ ↓ select, ← → fold, `m` move, `a` add a computer, `g` add a group, `r` rename, `d` delete |
| The settings | Enter edit, `l` lock or unlock, `i` inherit again, `n` override with "not set" |
| Both | Tab switch, `s` set a value, `c` clean up, `C` consolidate, `x` export, `/` find, `u` undo, `U` redo, `q` quit |
| A preview | `a` adopt or `k` keep for a move, `y` accept, Esc go back |
| A consolidation | ↑ ↓ select, Space untick or tick, Enter list the changes, `y` accept, Esc go back |

The number beside a name counts its own values, and is yellow if one of them is a lock. A cell
that's too narrow ends in …, and the selected row is spelled out below its table. In the settings
and in a preview, ← → scroll that text if it's long.

### Moving
A move with `a` adopts its new surroundings, and changes no stored value. A move with `k` adds the
overrides that keep every value, or is refused with the locks that prevent that.

A move with `k` also drops the branch's values that its new group supplies, so that they follow that
group's later changes. If you move Design back into `berlin` that way, the preview says "Takes 0
overrides and drops 1." The dropped value has a row with "(inherited)" under After.

### Cleaning up or consolidating
Both store fewer values, and neither changes any computer's settings.

Use `C` when computers hold values that belong on their groups, as after an inventory, or when `c`
stalls because a few computers lack a value. It leaves the fewest stored values that it can in the
selected group's branch, or that of the selected computer's group. To do so it gives values to
groups that had none, and adds exceptions for the few that differ, which may say "not set". A
computer that you add later inherits those new values, and an exception won't follow a later change
to the group's value. Untick any setting that you want left as it is.

Use `c` to tidy the whole tree without adding any exception, and after `C`. Consolidating leaves a
value that a group already holds where it is, and cleanup can merge those.

### The export
`x` writes to effective-settings.csv in the working folder, or to the file that `--export-to` names,
and replaces what was there. The export is meant for a spreadsheet, so it starts with a byte-order
mark, and text that could run as a formula gets a ' before it, even inside a value. For a script,
start the program with `--exact`, which leaves out both kinds of mark.

### The tree's file
The file lists each group and computer by its path, so a script can write it from an inventory. A
value is text, or null for "not set". A file that doesn't exist yet starts an empty tree, and one
that isn't valid is refused and left as it is. That includes a file that has an empty setting name,
or spells one in two ways, such as `Proxy` and `proxy`. It also includes text that isn't valid
Unicode, as with the unpaired escape in `"B\udcfcro"`.

Each change is saved as you make it, and the file keeps its permissions. If someone else changes the
file, a warning tells you to reopen it, and saving and exporting are refused. Whenever a save fails,
your tree goes to a private rescue file such as acme.json.rescue-1, which the warning names. That
opens like any tree, and is removed once a save succeeds.

## Limits
On the screen:
- Values that differ only in spaces where a line breaks, or in how an accent is stored, look the
  same in a preview. Names of groups or computers that differ only by a hidden character look the
  same too.
- A path of 1,000 characters can't be read to its end in the list that `/` opens, at 80 by 24.
- Line breaks in a pasted value become spaces.
- Pressing Enter twice on a "not set" value stores an empty one, which is a different value.
- Undo has no limit, so a long session on a large tree takes much memory.

In moves and cleanups:
- A lock that a move copied stays when the branch moves back.
- A move that adopts has no row for a lock that it leaves, if the value stays the same.
- Keeping a value doesn't mean keeping its source. "Not set" also counts as having no value, so the
  export can gain or lose a row that says "not set".
- Cleanup and consolidating may change the value of a group that doesn't hold its own, and so what a
  computer that you add there will get.

In files:
- The export follows a link, and replaces the file that it leads to.
- The export writes a value such as `007` unmarked, so a spreadsheet may read it as a number.
- A new export gets the permissions of any new file, so others may be able to read it even if the
  tree is private. They may also be able to read a rescue file on a disk that keeps no permissions.
- Work that was saved, and that someone else then overwrites or removes, isn't rescued unless you
  make another change.
- A file is compared before it's replaced, and sessions take turns at that. But another program's
  write in the instant after the comparison could be lost. Making a new rescue file only has that
  gap in a folder that you can write but can't list. A change to the tree's file doesn't stop an
  export that's already being written.
- Only your own permissions confine which files the program may touch at run time. package.stet says
  `may edit anything`, since no narrower limit allows a rescue file beside the tree.

## What's proved
`stet prove` checks these rules for every tree. They're about the commands, and not about the keys
that run them or how the screen draws them. They don't rule out a crash, or show that cleanup ends.

**Inheritance.** The highest lock above a computer decides its value. With no lock, the nearest
value does. The source of a value is at or above the computer, and really holds that value.

**The tree.** No group is ever inside itself, no two groups or computers have the same path, and no
computer holds a lock.

**Moves.**
- A move puts the branch in the chosen group, and nothing else moves. No group or computer is lost
  or renamed, and no stored value outside the branch changes.
- A move that adopts changes no stored value at all.
- A move that keeps behavior changes no value on any computer or group, and a setting that was
  locked for the moved group stays locked.
- That move adds or replaces values and locks only on the group or computer that you moved.
- It drops each unlocked value in the branch that's the same as the destination's, if its holder
  would inherit the same without it and is under no lock.
- It drops no lock, and no value that's overruled after the move. The only other value that it may
  drop is one that a lock overruled on the computer that you moved.
- If locks refuse a move, each one that's named wins at the destination, and would change a value in
  the branch.
- Otherwise a move fails only if it's of the top group, into a computer, into its own branch or onto
  a taken name, and the reason that it gives is true.

**Cleanup and consolidating** change no computer's values, no lock, no value that a lock overrules,
and nothing about the tree's shape or names.
- Cleanup gives no computer a new override. A group that held a value ends that cleanup with the
  same value, though it may now inherit it.
- Consolidating leaves alone each value that a group holds, all that's outside the branch, and each
  unticked setting. It adds nothing below a lock.

**Previews.**
- While a preview is open, nothing changes until `y`. That applies exactly what was previewed, as
  one step to undo.
- A move that adopts has a row for every value that would change. A cleanup, or a move that keeps
  behavior, has one for every stored value or lock that would be added, replaced or removed. There
  are no other rows.
- A consolidation has a row for every setting that it would change. A setting's list has just the
  changes that `y` makes to it if it's ticked.
- `y` does nothing in that list, or while no setting is ticked. After a lock has refused a move, it
  does nothing until you choose to adopt.

**Commands.**
- Setting, locking and inheriting change just that setting, on the selected group or computer. So
  nothing changes outside its branch.
- You can't set or lock below a lock, lock on a computer, or inherit where there's no value to drop.
  Those three commands aren't refused otherwise, once the setting has a name.
- Deleting removes just the selected branch. Deleting, adding and renaming change no value on
  anything that stays.
- Each of these commands is one step to undo, and one that's refused changes nothing. Undo gives
  back exactly the tree from before, and redo the one from after. You can always undo to the start
  of the session.

**The export** has a row for every computer, and for every setting that applies to it. Every column
that's handed to the CSV writer is true, and there's no other row but the header. With `--exact`,
marks on formulas are turned off and there's no byte-order mark.

**The files.**
- Turning a tree into the file's list of groups and computers, or that list into a tree, keeps every
  path, kind, value and lock.
- In a file that's accepted, every setting has a name, and no two are spellings of the same one.
- Every change marks the tree as unsaved, and a save only clears that mark if it succeeds.
- A save first checks that the file's contents are this session's own. So does an export, which also
  goes ahead if the file is missing, and checks that it wouldn't replace that file. A rescue file's
  contents get the same check before it's replaced or removed. The comparisons themselves happen at
  run time, on every call.
- Whenever a save fails, the program tries to rescue the latest tree, and only says that it did if a
  file took that tree or already had it.
- A new rescue file is only written if its name is free, and is created with mode 600.
- The export and the rescue file are the only other files that are written. The claim at the top of
  src/main.stet lists the functions that may touch a file, and other code that does so won't build.

## What's only tested
`stet test --scripts` tries all of this on examples, and much of it on generated trees and sessions.

- **The keys and the screen.** That covers which command a key runs, on which row and with what you
  typed, and which way to move `a` and `k` choose. It also covers all that's shown, such as a
  preview's text, counts and order, that no row is repeated, and that `y` is offered at all.
  Generated sessions are typed into the real screen and compared with a plain model. Other tests
  read long names, values and refusals, and tell hidden characters apart, within the limits above.
- **Names.** The tests show which names are valid, which names and spellings count as the same, and
  which setting a typed name stands for.
- **Moves.** They show that a move adds only the overrides that it needs, and replaces only what a
  lock overruled. They also show when a computer's overruled value is dropped, and that a refusal
  names all the locks that prevent the move.
- **Cleanup and consolidating.** A slow model shows that cleanup lifts what it can. A search of
  every choice on small trees shows that consolidating leaves the fewest values, and how it settles
  ties. Running either one again changes nothing.
- **The export's text.** That covers the quoting, the marks and the notice about them, the order,
  and that no row is repeated.
- **The file's JSON text.** Text that isn't valid Unicode is refused, no other text is altered, and
  a saved file can be opened again.
- **Saving.** That covers when saves happen and are retried, telling this session's contents from
  someone else's, and surviving a power cut or a kill. Of two sessions that save at once, one is
  told. In generated sessions the disk fills, the folder is protected and others change the files.
- **The rescue file.** That covers its name, when it's removed, that it has mode 600 at every
  moment, and that a rescue succeeds wherever a file can be written.
- **Size and speed.** The built program is run on 2,000 computers with 40 settings each, where `C`
  has to open within two seconds, and one move drops all 80,000 values. `c` has to answer within
  five, on 14 trees of about 1,000 groups and up to ten levels.
