# Notes

## Rules that must always hold
1. What staff said about a name stands, whatever the folders suggest.
2. A name is one label whether its accents are composed or decomposed. Names with different accents
   are different labels until staff join them.
3. Unless that would break rule 2, a search for a name without its accents gives the same answer as
   one for the full name. It names each other label on the shelf with those letters.
4. A document is under its path's labels and everything that they lie within, however long the
   chain. Narrowing finds every document that's under all the chosen labels, once, and no other, in
   whatever order the labels were filed or chosen.
5. No label ever lies within itself.
6. A folder that's under two provinces has its documents listed under both. It's flagged, unless one
   lies within the other.
7. `--for` keeps every document under NAME, and never offers a caller from one province guidance
   that's only under an unrelated province.
8. A split never takes away a name's own label. Joining two names that were each alone, and then
   splitting them, leaves every answer as it was.
9. If part of the shelf can't be read, or is missed because it moves during a search, the program
   says so, and doesn't pass off the rest as the whole. Saving labels is no reason to warn.
10. The advice files are never changed, moved or opened, and a search never changes the labels.
11. A saved label is never lost to a crash, or to a colleague who saves at the same time.
12. Outside a sticky folder, colleagues who can write to the shelf through its group can all read
    and save a new labels file, whichever of them saved first. Someone whom the top folder's access
    list lets only read can't write it.

## Other rules

### The shelf
- A document is a regular file or a symbolic link, which `browse` marks. Pipes, sockets, devices and
  anything whose name starts with a dot are left out. The shelf itself may be a link.
- Only folder names are labels, and empty folders count as evidence.
- A search may say that it's incomplete without trying again, if a folder vanishes just as it's
  opened. Editing a document in place is no reason to warn, and nor are hidden files, unless they
  keep changing in several folders at once.
- A shelf that's itself renamed during a search, before its labels are read, counts as missing.
- Control characters and bytes that aren't UTF-8 are printed as U+FFFD, except by `find -0`.

### Names
- Case, and spaces at the ends, don't tell names or kinds apart. The letter that an accent is on
  does, as in `Hòa` and `Hoà`.
- All names that are only whitespace are one name, which staff can type as `' '`.
- A name has one kind across the whole shelf.
- If only the odd path nests two names that belong at the same depth, as `Hà Nội/Huế/Đất đai` does,
  guessing reads it as if the inner one weren't there. That covers one path, or up to one in ten,
  where the volunteers otherwise file in one order. Where they mix kinds in one folder, a name also
  has to hold the same kind of thing as its neighbor.
- A label is shown as most of its folders spell it, and a kind in lower case. Joined names are shown
  as the first one given to `join`.

### Typing without accents
- Only accents and the bar of `đ` may be left off, so `hanoi` doesn't find `Hà Nội`, and the
  Icelandic `Ð` isn't typed as `d`. A name with only some of its accents stands for no other.
- A name that's on the shelf means itself even where it's then refused. So `--for Hue` is refused if
  the folder `Hue` has no kind, even if `Huế` has one.
- After `--for`, only names with a kind count, with or without a folder. So `--for hue` means `Hue`
  if that has a kind, and otherwise `Huế` if `Huệ` has none. If it can only stand for a label with
  no kind, it's refused as the full name is.
- A kind is matched as a name is. So `--by tinh` means the kind `tinh` if there is one, and is
  refused if it could be `tỉnh` or `tính`.
- Only a command that answers or saves warns of look-alikes, and only for what's typed without
  accents. Each name of another label gets a line on standard error before the answer, with the
  label that it's listed under. A search goes by the names on the shelf, and after `--for` also by
  those with a kind. A save goes by the names and kinds that the labels file has afterwards.

### Joined names
- A name's label is its own once staff name it in `label` or `ignore`, or its entry in the labels
  file gives it one without `"borrowed": true`. Being ignored counts as a label. A borrowed one
  lasts while any of the joined names has its own, even a different one.
- Names with different labels, own or borrowed, can't be joined.
- Labelling a joined name relabels the name that it's listed under too. If that had a label of its
  own, the new one is its own. Unlabelling one removes the labels of them all.
- Splitting the name that others are listed under frees them all.

### Names within others
- What `within` or `detach` says of a joined name holds for its whole label, whether it's inner or
  outer. After a split, a `within` stays with the names that were typed, which are those it prints.
- What lies within a name stays there when that name is detached.
- A `within` changes no guess, since guessing sees only the folders.
- A `within` or a `join` that would put a label within itself exits with 2, says "within itself" and
  saves nothing. A join says so even if the names' labels differ too.
- An outer name is on the shelf if something within it is.

### Searches
- A subject is any set of labels, such as a topic, or a topic in one province. So choosing two
  provinces finds what's under both, and not what's under either.
- Two folders whose names differ only in spelling are two branches in `scattered`.
- A flag lists just the labels that clash, in path order. Each name is followed by all that it lies
  within, directly or not, alphabetically. A label is listed where it first comes up.
- The caller's labels are `--for`'s NAME and all that it lies within. A document that isn't under
  NAME is kept as general, unless one of these rules it out:
  - It's under a label of a kind that the caller's have, but under none of the caller's of that
    kind.
  - It's under a label that has a kind, and lies within one of the caller's without being one. That
    doesn't count if the document is also under a caller's label of that kind, which that label
    doesn't lie within.
- A document has to pass every `--for`, and is marked as general if it's general for any of them.
- With `--for`, `browse` always lists the documents, and NAME stays among the choices to narrow by.

### The survey
- Staff may label a name that no folder has yet. The survey lists such names, and then those given
  to `within` that aren't on the shelf.
- A row mentions a joined name's own label if it isn't the one that counts. Its last remark names
  the label's direct outer labels, alphabetically.
- Every save sorts the labels file and keeps each name as staff last typed it. The remarks on joined
  and unmatched names follow that order and that case.

### The labels file
- A damaged labels file stops every command, and is never overwritten. It's damaged if it has a loop
  of `within`, or a name or a kind that the commands would refuse, such as an empty one.
- A hand-edited one may have joins that form a chain or a cycle, or lead to a name with no label.
  They're read as `join` commands, and if one would override a label, the file is damaged.
- It may be a symbolic link to a file outside the shelf. It's damaged if it's one to a file on the
  shelf or to nothing, or if it's a pipe or a folder.
- Whatever file its name leads to counts as labels and not as advice, even if a document also links
  to it. That includes a hard link, and a link that's swapped in after the check.
- Saves take turns on one machine, but may not across a network share. A save that's denied tries
  again for about a second before it fails.

### Who may use the labels file
- With no access list, if a new file can't get the top folder's group, its group gets what everyone
  else does. A first saver who doesn't own the top folder also gets what its group does, so 570
  gives 660. If the disk refuses a group or a mode, or says that it doesn't support them, the file
  is saved without, but README.md has a limit on that.
- With an access list, a new file's list names the folder's owner, and lets the file's owner read
  and write. Entries that it would inherit don't count.
- Anyone whom the file's list lets write can save. If they aren't in its group, it takes theirs, and
  the old group keeps its rights by name. That doesn't work through a link.
- A group that the file has to take, and that isn't on its list, gets what outsiders and all the
  listed groups have in common. If that takes a right from anyone, the save warns.
- If the list can't be set, others get only what everyone on it has. If it can't be read, they get
  nothing.
- A top folder that has only a default list counts as having the list that its mode stands for.
