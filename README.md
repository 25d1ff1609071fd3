# Inherited Settings Organizer

A full-screen terminal program for a tree of groups and computers. Each computer takes the nearest
value above it, unless a higher group has locked that setting. Moving a branch previews every value
that would change, cleanup lifts repeated values into parents, and consolidating does so even where
a few computers differ.

## Running it

    stet build
    cp examples/office.json tmp/office.json
    tmp/main tmp/office.json

A file that doesn't exist yet starts an empty tree. Each change is saved as you make it. If that
fails, your tree goes to a rescue file such as office.json.rescue-1, which the warning names. It
opens like any tree, and is removed once a save succeeds. If someone else changes the file, a
warning tells you to reopen it, and the export is refused.

To try a move, type `/design` and Enter, then `m`, `london` and Enter. The preview lists the 12
values that would change if Design adopted its new surroundings. Press `k` to see the 3 overrides
that would keep its behavior, and `y` to move it. Choose `finance` in place of `london` to see two
locks refuse that. Then press `c` to preview a cleanup.

A move with `k` also drops the branch's values that its new group supplies, so that they follow that
group's later changes. Move Design back into `berlin` that way, and the preview says "Takes 0
overrides and drops 3." Each has a row with "(inherited)" under After, and one `u` undoes the move
and its drops. Locks stay, and so do the values that they overrule. So does a value that overrides a
different one inside the branch, since dropping it would change behavior. A move with `a` drops
nothing.

| Where | Keys |
|-|-|
| The tree | ↑ ↓ select, ← → fold, `m` move, `a` add a computer, `g` add a group, `r` rename, `d` delete |
| The settings | Enter edit, `l` lock or unlock, `i` inherit again, `n` override with "not set" |
| Both | Tab switch, `s` set a value, `c` clean up, `C` consolidate, `x` export, `/` find, `u` undo, `U` redo, `q` quit |
| A preview | `a` adopt or `k` keep for a move, `y` accept, Esc go back |
| A consolidation | ↑ ↓ select, Space untick or tick, Enter list the changes, `y` accept, Esc go back |

A cell that's too narrow ends in …, and the selected row is spelled out below its table. In the
settings and in a preview, ← → scroll that text if it's long.

The number beside a name counts its own values, and is yellow if one of them is a lock.

`x` writes every computer's settings with their sources to effective-settings.csv in the working
folder, or to the file that `--export-to` names, and replaces what was there. It's meant for a
spreadsheet, so text that could run as a formula gets a ' before it, even inside a value, and
the notice says if any did. For a script, start the program with `--exact`, which leaves out those
marks and the byte-order mark.

The tree's file is JSON that lists each group and computer by its path, so a script can write it
from an inventory. See examples/office.json. A value is text, or null for "not set". A file is
refused if it has an empty setting name, or spells one in two ways, such as `Proxy` and `proxy`.

## Cleaning up or consolidating
Both store fewer values, and neither changes any computer's settings.

Use `C` when computers hold values that belong on their groups, as after an inventory, or when `c`
stalls because a few computers lack a value. It leaves the fewest stored values that it can in the
selected group's branch, or that of the selected computer's group. To do so it gives values to
groups that had none, and adds exceptions for the few that differ, which may say "not set". A
computer that you add later inherits those new values, and an exception won't follow a later change
to the group's value. Untick any setting that you want left as it is.

Use `c` to tidy the whole tree without adding any exception, and after `C`. Consolidating leaves a
value that a group already holds where it is, and cleanup can merge those.

## Which files it may touch
Nothing confines at run time which files the program may touch, beyond your own permissions.
package.stet says `may edit anything`, since no narrower limit allows a rescue file beside the tree.

The compiler checks it instead. The claim at the top of src/main.stet lists the functions that open,
compare and save the tree, write and remove the rescue file, and export. Code that reaches a file
any other way doesn't build. That doesn't limit the paths that those functions use. Their own
claims, which `stet prove` checks, say when they may write: see "The file" and "The rescue file"
below.

## What's proved
The proofs are about calls that return. They don't rule out a panic, or show that cleanup ends.

**Inheritance.** The highest lock above a computer decides its value. With no lock, the nearest
value does. The source of a value is at or above the computer, and really holds that value.

**The tree.** No group is ever inside itself, no two groups or computers have the same path, and no
computer holds a lock. Which names are valid, and which count as the same, is only tested.

**Cleanup** changes no computer's values, no lock, no value that a lock overrules, and nothing about
the tree's shape or names. It gives no computer a new override. A group that had its own value ends
with that value, held or inherited. That it lifts what it can is only tested. So is that a second
cleanup finds nothing, which is what protects a group that has come to inherit its value.

**Consolidating**, whichever settings are ticked, changes no computer's values, no lock, no value
that a lock overrules, no value that a group holds, and nothing about the tree's shape or names. It
adds nothing below a lock, and changes nothing outside the branch or in an unticked setting.
- Nothing changes until `y` in the summary, with a setting ticked. That applies the very fleet that
  the summary was just handed, as one step to undo. Every setting that it changes has a row.
- The list that's made for a setting has just the changes that `y` makes to it if it's ticked. That
  Enter and Space act on the selected row, and the rows' numbers and order and the totals, are only
  tested.
- That it leaves the fewest stored values, how ties are settled, and that a second run finds
  nothing, are only tested. The test compares it with a search of every choice on small trees.

**Moves.**
- A move puts the branch in the chosen group, and everything else stays in its own. Nothing is lost
  or renamed.
- A move that keeps behavior changes no value on any computer or group. It adds overrides only at
  the top of the branch, and a setting that was locked for the moved group stays locked. That it
  adds only those that it needs is only tested.
- That move leaves no unlocked value in the branch that's the same as the destination's, and that
  its holder would inherit anyway with no lock above it. It drops no other, except that a computer
  which is moved out from under a lock may lose the value that the lock overruled. When it does is
  only tested.
- No move drops a lock, a value that's overruled after it, or anything outside the branch. One that
  adopts changes no stored value.
- If a lock refuses a move, each lock that's named is the winning one at the destination, and would
  change a value in the branch. That it names all such locks is only tested.
- Otherwise a move fails only if it's of the top group, into a computer, into its own branch or onto
  a taken name, and the reason that it gives is true.

**Previews.**
- The rows for a move that adopts have every value that would change. The rows for a cleanup, or for
  a move that keeps behavior, have every stored value or lock that would be added, replaced or
  removed. Neither has any others.
- While a preview is open, nothing changes until `y`. That applies the very fleet whose rows were
  drawn, and those rows start from the present fleet. After a lock has refused a move, `y` does
  nothing until you choose to adopt.
- This stops where the rows are handed to the table. Their text on the screen, that none is
  repeated, the counts above them, and that `y` is offered at all, are only tested.

**Commands.**
- Setting, locking and inheriting change just that setting's entry on the selected group or
  computer. So no other setting changes, and nothing outside that branch. Setting and locking are
  refused below a lock, locking on a computer, and inheriting where there's no entry to drop. They
  aren't refused otherwise.
- Deleting removes just the selected branch. Deleting, adding and renaming change no value on
  anything else that stays, and a renamed group or computer keeps its own.
- Each of those, a move and a cleanup is one step to undo, and one that's refused changes neither
  the fleet nor the steps. Undo gives back the very fleet from before, and redo the one from after.
  The session's first fleet always stays within reach.
- This starts where a command is called. That a key or a form calls the right one, on the right
  row and with what was typed, is only tested.

**The export** has a row for every computer, and for every setting that applies to it. Every column
of those rows is true, and there's no other row but the header. This stops where the rows are handed
to the CSV writer. The quoting, the marks on formulas, the notice about them, the order and that no
row is repeated are only tested. With `--exact`, the rows go to the writer that adds no marks, and
there's no byte-order mark.

**The file.**
- The list of nodes that's saved has exactly the fleet's paths, kinds, values and locks, and a fleet
  that's read has exactly those of its list. The JSON between the two, and that a saved file is
  accepted, are only tested.
- Every change marks the fleet as unsaved, and only a save that succeeds clears that mark. When the
  saves happen is only tested.
- The tree's file is only written by a call that first compares it with contents that this session
  opened or tried to save. The export and the rescue file are the only others that are written.
- An export is only written after a comparison has found the tree's file missing, or with contents
  that this session opened or tried to save.
- In a file that's accepted, every setting has a name, and no two are spellings of the same one.
  Which spellings count as the same, and the message, are only tested.

**The rescue file.**
- Whenever a save fails, the latest tree is handed to the rescue, which only reports success if a
  file took that tree or already had it. That it succeeds wherever a file can be written, the file's
  name, and when it's removed, are only tested.
- It's only made by a call that refuses a name that's taken. It's only replaced or removed by a call
  that first compares it with the contents on record. That the record has only what this session
  wrote or tried to write is proved for an update, and only tested for a new file.

## What's checked at run time
- Each save makes that comparison, and is refused if the file differs. Sessions take turns at it,
  but another program's write in the instant after the comparison could be lost.
- Each change to a rescue file makes the same comparison, with the same gap.
- Each export checks that it wouldn't replace the tree's file, and that nobody else has changed that
  file. A change that comes while the export is being written doesn't stop it.

## What's only tested
Besides what's named above:
- Generated sessions, typed into the real screen, against a plain model. Each preview's rows are
  read from the screen and compared with what `y` then does.
- That long names and values can be read in full, and that values which differ by a hidden character
  look different.
- Folding, finding, and the rest of what the screen shows.
- That the file survives a power cut and a kill, that a failed save is retried, and that of two
  sessions that save at once, one is told.
- Generated sessions in which the disk fills, the folder is protected, and others change or remove
  the tree's file or the rescue file. They check the files, the warnings and the export after each
  event, and the exit code at the end.
- The built program, on 2,000 computers with 40 settings each, where `C` has to open within two
  seconds, and one move drops all 80,000 values.
