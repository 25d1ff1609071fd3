# Inherited Settings Organizer

A full-screen terminal program for a tree of groups and computers. Each computer takes the nearest
value above it, unless a higher group has locked that setting. Moving a branch previews every value
that would change, and cleanup lifts repeated values into parents.

## Running it

    stet build
    cp examples/office.json tmp/office.json
    tmp/main tmp/office.json

A file that doesn't exist yet starts an empty tree. Each change is saved as you make it.

To try a move, type `/design` and Enter, then `m`, `london` and Enter. The preview lists the 12
values that would change if Design adopted its new surroundings. Press `k` to see the 3 overrides
that would keep its behavior, and `y` to move it. Choose `finance` in place of `london` to see two
locks refuse that. Then press `c` to preview a cleanup.

| Where | Keys |
|-|-|
| The tree | ↑ ↓ select, ← → fold, `m` move, `a` add a computer, `g` add a group, `r` rename, `d` delete |
| The settings | Enter edit, `l` lock or unlock, `i` inherit again, `n` override with "not set" |
| Both | Tab switch, `s` set a value, `c` clean up, `x` export, `/` find, `u` undo, `U` redo, `q` quit |
| A preview | `a` adopt or `k` keep for a move, `y` accept, Esc go back |

The number beside a name counts its own values, and is yellow if one of them is a lock.

`x` writes every computer's settings with their sources to effective-settings.csv in the working
folder, or to the file that `--export-to` names, and replaces what was there.

The tree's file is JSON that lists each group and computer by its path, so a script can write it
from an inventory. See examples/office.json. A value is text, or null for "not set".

## What's proved
- The highest lock above a computer decides its value. With no lock, the nearest value does. The
  source of a value is at or above the computer, and really holds that value.
- Cleanup changes no computer's values, no lock, and nothing about the shape of the tree.
- A move that keeps behavior changes no value on any computer or group. If a lock refuses it, each
  lock that's named is the winning one at the destination, and would change a value in the branch.
- A move puts the branch in the chosen group, and everything else stays in its own. Nothing is
  lost, and no group ends up inside itself.
- The list behind a move's preview has every value that would change, and no others.

## What's only tested
- That cleanup does lift what it can, and that a move adds only the overrides that it needs.
- That a move is otherwise refused only for a taken name or an impossible destination.
- The screens and keys, including that `y` applies what was previewed, the preview's list of
  overrides, and undo.
- The export, against a plain model of inheritance.
- That the file reads back, survives a power cut, and isn't saved over another session's changes.
- The built program, on 2,000 computers with 40 settings each.
