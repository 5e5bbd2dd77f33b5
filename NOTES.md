# Notes

## Rules that must always hold
1. What staff said about a name stands, whatever the folders suggest.
2. A name is one label whether its accents are composed or decomposed. Names with different accents
   are different labels until staff join them.
3. A document is under its path's labels and everything that they lie within, however long the
   chain. Narrowing finds every document that's under all the chosen labels, once, and no other, in
   whatever order the labels were filed or chosen.
4. A folder that's under two provinces has its documents listed under both. It's flagged, unless one
   lies within the other.
5. The advice files are never changed, moved or opened.
6. A saved label is never lost to a crash, or to a colleague who saves at the same time.
7. If part of the shelf can't be read, or is missed because it moves during a search, the program
   says so, and doesn't pass off the rest as the whole. Saving labels is no reason to warn.
8. Outside a sticky folder, colleagues who can write to the shelf through its group can all read and
   save a new labels file, whichever of them saved first.
9. Joining two names that were each alone, and then splitting them, leaves every answer as it was.
10. A split never takes away a name's own label.
11. No label ever lies within itself.
12. `--for` keeps every document under NAME, and never offers a caller from one province guidance
    that's only under an unrelated province.
13. In a search, a name typed without its accents gives the same answer as the name typed in full,
    unless that would break rule 2.
14. Searching never changes the saved labels.
15. A search for a name typed without accents names each other label on the shelf with those
    letters.
16. Someone whom the top folder's access list lets only read can't write a new labels file.

## Other rules
- A document is a regular file or a symbolic link. A link is listed where it's filed, marked in
  `browse`, and never followed, even to a folder. The shelf itself may be a link.
- Pipes, sockets, devices and anything whose name starts with a dot are left out.
- A shelf that's itself renamed during a search, before its labels are read, counts as missing.
- Only folder names are labels. File names aren't. Empty folders count as evidence.
- One folder name is one label, even `Hà Nội - Huế`.
- Case, and spaces at the ends, don't tell names apart.
- All names that are only whitespace are one name, which staff can type as `' '`.
- A name has one kind across the whole shelf.
- A folder that's under two labels of any one kind is flagged, such as one with two years, unless
  one lies within the other.
- A flag lists just such labels, in path order. Each name is followed by all that it lies within,
  directly or not, alphabetically. A label is listed where it first comes up.
- A subject is any set of labels, such as a topic, or a topic in one province.
- `Hòa` and `Hoà` have the accent on different letters, so they stay apart until they're joined.
- In a search, a name that's on the shelf means itself, as does a `--for` name that has a kind. So
  `--for Hue` is refused if the folder `Hue` has no kind, even if `Huế` has one.
- Any other name with no accent or `đ` stands for the names with its letters that could be typed
  there. If those are several labels, the search exits with 1 and suggests them.
- If `--for`'s NAME can only stand for a label with no kind, it's refused as the full name is.
- A search warns of look-alikes only if it answers, and a save only if it succeeds. There's a line
  for each name, which gives the label that it's listed under, and they come before the answer.
- A save's look-alikes are the names and kinds that the labels file has afterwards, so it doesn't
  warn of one that's only a folder.
- Only accents and the bar of `đ` may be left off. Dashes, kinds of space and the Icelandic `Ð`
  still count.
- A kind's name is matched as a folder's is, and shown in lower case. So `--by tinh` means the kind
  `tinh` if there is one, and is refused if it could be `tỉnh` or `tính`.
- A label is shown as most of its folders spell it. Joined names are shown as the first one given
  to `join`.
- A name has a label of its own once staff name it in `label` or `ignore`, or its entry in the
  labels file gives it one without `"borrowed": true`. Being ignored counts as a label.
- Any other label is borrowed. It lasts while the name is joined with at least one that has its own,
  even a different one. Then the name is left to inference again.
- Names with different labels, own or borrowed, can't be joined. If only one has a label, the other
  borrows it.
- Where joined names' labels differ, that of the name they're listed under counts.
- Labelling a joined name relabels the name that it's listed under too. If that had a label of its
  own, the new one is its own.
- A name that's split off goes back to its own label, if any. Splitting the name that others are
  listed under frees them all.
- Unlabelling a name also removes the labels of all the names that are joined with it.
- Every save, even of a join or a split, sorts the labels file and keeps each name as staff last
  typed it. The survey's remarks on joined and unmatched names follow that order and that case.
- The survey mentions a joined name's own label if it isn't the one that counts.
- Staff may label a name that no folder has yet. The survey lists such labels.
- What `within` says of a joined name, inner or outer, holds for its whole label. After a split, it
  stays with the names that were typed, and those are the names that `within` prints.
- `detach` takes a name, and those joined with it, out of all that they were put within. What lies
  within them stays there. `unlabel` and `ignore` detach nothing.
- A `within` or a `join` that would put a label within itself exits with 2, says "within itself" and
  saves nothing. A join says so even if the names' labels differ too. A labels file with such a loop
  is damaged.
- Inference sees only the folders, so `within` changes no kind or guess. An outer name with no
  folder has a kind only if staff give it one.
- An outer name is on the shelf if something within it is. The survey lists the names given to
  `within` that aren't, after the unmatched names that have labels.
- A survey row's last remark names its direct outer labels, alphabetically.
- A branch in `scattered` is the shortest start of a path that's under the whole subject.
- The caller's labels are `--for`'s NAME and all that it lies within. A document that isn't under
  NAME is kept as general, unless it's under a label that has a kind and lies within one of the
  caller's without being one, or under a label of a kind that the caller's have but under none of
  the caller's of that kind. The first doesn't rule it out if it's also under a caller's label of
  that label's kind, which that label doesn't lie within.
- A document has to pass every `--for`, and is marked as general if it's general for any of them.
- `--for`'s NAME needs no folder, but it needs a kind, which may be a guess.
- With `--for`, `browse` always lists the documents, and NAME stays among the choices to narrow by.
- Choosing two provinces finds what's under both, and not what's under either.
- Two folders whose names differ only in spelling are two branches in `scattered`.
- Control characters and bytes that aren't UTF-8 are printed as U+FFFD, except by `find -0`.
- With no access list, if a new labels file can't get the top folder's group, its group gets what
  everyone else does. A first saver who doesn't own the top folder also gets what its group does, so
  570 gives 660.
- With an access list, the file's owner may read and write it. If the file has a group that isn't on
  the list, that gets what outsiders and all the listed groups have in common.
- If the list can't be set, others get only what everyone on it has. If it can't be read, they get
  nothing.
- A later save that has to change the file's group warns too, if that takes a right from anyone.
- A top folder that has only a default list counts as having the list that its mode stands for.
- On a disk that has no groups or permissions, labels are saved all the same.
- A save that's denied tries again for about a second before it fails.
- A damaged labels file stops every command, and is never overwritten. It's damaged if it has a name
  or a kind that the commands would refuse, such as an empty one.
- A hand-edited labels file may have joins that form a chain or a cycle, or lead to a name with no
  label. They're read as `join` commands, and if one would override a label, the file is damaged.
- The labels file may be a link to a file outside the shelf. It counts as damaged if it's a link to
  a file on the shelf or to nothing, or if it's a pipe or a folder.
- The file that such a link leads to counts as labels, and not as advice, even if a document also
  links to it.
- Saves take turns on one machine, but may not across a network share.
