# Inherited Settings Organizer

A full-screen terminal program for a tree of groups and computers. Each computer takes the nearest
value above it, unless a higher group has locked that setting. Moving a branch previews every value
that would change, cleanup lifts repeated values into parents, and consolidating does so even where
a few computers differ.

## Running it

    stet build
    cp examples/office.json tmp/office.json
    tmp/main tmp/office.json

A file that doesn't exist yet starts an empty tree. Each change is saved as you make it, and the
file keeps its permissions. If that fails, your tree goes to a rescue file such as
office.json.rescue-1, which the warning names. Only you can read it, unless its disk keeps no
permissions. It opens like any tree, and is removed once a save succeeds. If someone else changes
the file, a warning tells you to reopen it, and the export is refused.

To try a move, type `/design` and Enter, then `m`, `london` and Enter. The preview lists the 12
values that would change if Design adopted its new surroundings. Press `k` to see the 3 overrides
that would keep its behavior, and `y` to move it. Choose `finance` in place of `london` to see two
locks refuse that. Then press `c` to preview a cleanup.

A move with `k` also drops the branch's values that its new group supplies, so that they follow that
group's later changes. Move Design back into `berlin` that way, and the preview says "Takes 0
overrides and drops 3." Each has a row with "(inherited)" under After, and one `u` undoes the move
and its drops. It drops no lock, and no value that's overruled after the move. Nor does it drop a
value that overrides a different one inside the branch, since that would change behavior. But if the
group or computer that you move leaves a lock behind, it can lose the value or lock of its own that
was overruled. A move with `a` drops nothing.

| Where | Keys |
|-|-|
| The tree | ↑ ↓ select, ← → fold, `m` move, `a` add a computer, `g` add a group, `r` rename, `d` delete |
| The settings | Enter edit, `l` lock or unlock, `i` inherit again, `n` override with "not set" |
| Both | Tab switch, `s` set a value, `c` clean up, `C` consolidate, `x` export, `/` find, `u` undo, `U` redo, `q` quit |
| A preview | `a` adopt or `k` keep for a move, `y` accept, Esc go back |
| A consolidation | ↑ ↓ select, Space untick or tick, Enter list the changes, `y` accept, Esc go back |

A cell that's too narrow ends in …, and the selected row is spelled out below its table. In the
settings and in a preview, ← → scroll that text if it's long. ↑ ↓ scroll a move's refusal, and the
help says so if it doesn't fit.

The number beside a name counts its own values, and is yellow if one of them is a lock.

`x` writes every computer's settings with their sources to effective-settings.csv in the working
folder, or to the file that `--export-to` names, and replaces what was there. It's meant for a
spreadsheet, so text that could run as a formula gets a ' before it, even inside a value, and
the notice says if any did. For a script, start the program with `--exact`, which leaves out those
marks and the byte-order mark. The export doesn't take the tree's permissions: a new one gets those
of any new file, so others may be able to read it even if the tree is private.

The tree's file is JSON that lists each group and computer by its path, so a script can write it
from an inventory. See examples/office.json. A value is text, or null for "not set". A file is
refused if it has an empty setting name, or spells one in two ways, such as `Proxy` and `proxy`.
So is one whose text isn't valid Unicode, as with the unpaired escape in `"B\udcfcro"`.

## Cleaning up or consolidating
Both store fewer values, and neither changes any computer's settings.

Use `C` when computers hold values that belong on their groups, as after an inventory, or when `c`
stalls because a few computers lack a value. It leaves the fewest stored values that it can in the
selected group's branch, or that of the selected computer's group. To do so it gives values to
groups that had none, and adds exceptions for the few that differ, which may say "not set". A
computer that you add later inherits those new values, and an exception won't follow a later change
to the group's value. Untick any setting that you want left as it is.

Use `c` to tidy the whole tree without adding any exception, and after `C`. Consolidating leaves a
value that a group already holds where it is, and cleanup can merge those.

## Which files it may touch
Nothing confines at run time which files the program may touch, beyond your own permissions.
package.stet says `may edit anything`, since no narrower limit allows a rescue file beside the tree.

The compiler checks it instead. The claim at the top of src/main.stet lists the functions that open,
compare and save the tree, write and remove the rescue file, and export. Code that reaches a file
any other way doesn't build. That doesn't limit the paths that those functions use. Their own
claims, which `stet prove` checks, say when they may write: see "The file" and "The rescue file"
below.

## What's proved
Three limits apply to all of these rules:
- **The keys and the screen are only tested.** That covers which command a key runs, on which row
  and with what you typed, and which way to move `a` and `k` choose. It also covers all that's
  shown, such as a preview's text, counts and order, and that `y` is offered at all.
- **Keeping a value doesn't mean keeping its source.** "Not set" also counts as having no value, so
  the export can gain or lose a row that says "not set".
- The proofs don't rule out a crash, or show that cleanup ends.

**Inheritance.** The highest lock above a computer decides its value. With no lock, the nearest
value does. The source of a value is at or above the computer, and really holds that value.

**The tree.** No group is ever inside itself, no two groups or computers have the same path, and no
computer holds a lock. Which names are valid, and which count as the same, is only tested.

**Cleanup and consolidating** change no computer's values, no lock, no value that a lock overrules,
and nothing about the tree's shape or names. Either may change the value of a group that doesn't
hold its own, and so what a computer that you add there will get.
- Cleanup gives no computer a new override. A group that held a value ends that cleanup with the
  same value, though it may now inherit it.
- Consolidating leaves alone each value that a group holds, all that's outside the branch, and each
  unticked setting. It adds nothing below a lock.
- It's only tested that cleanup lifts what it can, and that consolidating leaves the fewest stored
  values and how it settles ties. So is that running either again changes nothing.

**Moves.**
- A move puts the branch in the chosen group, and nothing else moves. No group or computer is lost
  or renamed, and no stored value outside the branch changes.
- A move that adopts changes no stored value at all.
- A move that keeps behavior changes no value on any computer or group, and a setting that was
  locked for the moved group stays locked.
- That move adds or replaces values and locks only on the group or computer that you moved. That it
  adds only what it needs, and replaces only what a lock overruled, is only tested.
- It drops each unlocked value in the branch that's the same as the destination's, if its holder
  would inherit the same without it and is under no lock.
- It drops no lock, and no value that's overruled after the move. The only other value that it may
  drop is one that a lock overruled on the computer that you moved. Just when is only tested.
- If locks refuse a move, each one that's named wins at the destination, and would change a value in
  the branch. That all such locks are named is only tested.
- Otherwise a move fails only if it's of the top group, into a computer, into its own branch or onto
  a taken name, and the reason that it gives is true.

**Previews.**
- While a preview is open, nothing changes until `y`. That applies exactly what was previewed, as
  one step to undo.
- A move that adopts has a row for every value that would change. A cleanup, or a move that keeps
  behavior, has one for every stored value or lock that would be added, replaced or removed. There
  are no other rows. That none is repeated is only tested.
- A consolidation has a row for every setting that it would change. A setting's list has just the
  changes that `y` makes to it if it's ticked.
- `y` does nothing in that list, or while no setting is ticked. After a lock has refused a move, it
  does nothing until you choose to adopt.

**Commands.**
- Setting, locking and inheriting change just that setting, on the selected group or computer. So
  nothing changes outside its branch.
- You can't set or lock below a lock, lock on a computer, or inherit where there's no value to drop.
  Those three commands aren't refused otherwise, once the setting has a name.
- Which setting a typed name stands for is only tested.
- Deleting removes just the selected branch. Deleting, adding and renaming change no value on
  anything that stays.
- Each of these commands is one step to undo, and one that's refused changes nothing. Undo gives
  back exactly the tree from before, and redo the one from after. You can always undo to the start
  of the session.

**The export** has a row for every computer, and for every setting that applies to it. Every column
of those rows is true, and there's no other row but the header. With `--exact`, marks on formulas
are turned off and there's no byte-order mark. Writing the rows as CSV is only tested, including the
quoting, the marks and the notice about them, the order, and that no row is repeated.

**The file.**
- Saving and opening keep every path, kind, value and lock. Writing and reading the JSON text is
  only tested. That includes refusing text that isn't valid Unicode, altering no other text, and
  that a saved file can be opened again.
- In a file that's accepted, every setting has a name, and no two are spellings of the same one.
  Which spellings count as the same is only tested.
- Every change marks the tree as unsaved, and a save only clears that mark if it succeeds. When the
  saves happen is only tested.
- A save first checks that the file's contents are this session's own. So does an export, which also
  goes ahead if the file is missing. A rescue file gets the same check before it's replaced or
  removed. Telling this session's contents from someone else's is only tested.
- The export and the rescue file are the only other files that are written.

**The rescue file.**
- Whenever a save fails, the program tries to rescue the latest tree, and only says that it did if a
  file took that tree or already had it. Work that was saved, and that someone else then overwrites
  or removes, isn't rescued unless you make another change.
- A new rescue file is only written if its name is free, and is created with mode 600. That it has
  that mode at every moment from then on is only tested.
- That a rescue succeeds wherever a file can be written, the file's name, and when it's removed, are
  only tested.

## What's checked at run time
- Each save compares the file with what this session left there, and is refused if it differs.
  Sessions take turns at it, but another program's write in the instant after the comparison could
  be lost.
- Each change to a rescue file makes the same comparison, with the same gap. Making a new one only
  has that gap in a folder that you can write but can't list.
- Each export checks that it wouldn't replace the tree's file, and that nobody else has changed that
  file. A change that comes while the export is being written doesn't stop it.

## What's only tested
Besides what's named above:
- Cleanup, against a slow model on small trees.
- Consolidating, against a search of every choice on small trees.
- Generated sessions, typed into the real screen, against a plain model. Each preview's rows are
  read from the screen and compared with what `y` then does.
- That long names and values can be read in full, in a move's refusal too, and that values which
  differ by a hidden character look different.
- Folding, finding, and the rest of what the screen shows.
- That the file survives a power cut and a kill, that a failed save is retried, and that of two
  sessions that save at once, one is told.
- Generated sessions in which the disk fills, the folder is protected, and others change or remove
  the tree's file or the rescue file. They check the files, the warnings and the export after each
  event, and the exit code at the end.
- The built program, on 2,000 computers with 40 settings each, where `C` has to open within two
  seconds, and one move drops all 80,000 values. `c` has to answer within five, on 14 trees of about
  1,000 groups and up to ten levels.
