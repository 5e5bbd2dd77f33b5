# shelf

`shelf` helps the staff of a legal aid hotline find advice in folders that were filed in different
orders. Some volunteers start with the province, and others with the year or the topic. You give it
one example of each kind of folder name, and it works out the rest. You can then browse by any kind,
in any order, and see where a subject is scattered. It never opens, changes or moves a document.

Build it on Linux with `stet release -o out/shelf`, and put out/ on your PATH.

## Try it

These commands make a small shelf, and label one province, one topic and one year:

```sh
for path in 'Hà Nội/Đất đai' 'Hà Nội/Lao động' 'Huế/Đất đai' 'Hà Nội/Huế/Đất đai' \
    '2023/Hà Nội/Hôn nhân' '2024/Huế/Đất đai' 'Đất đai/Huế/2023'; do
  mkdir -p "advice/$path" && touch "advice/$path/guide.txt"
done
shelf advice label tỉnh 'Hà Nội'
shelf advice label 'chủ đề' 'Đất đai'
shelf advice label năm 2023
```
```text
Hà Nội: labelled tỉnh
Đất đai: labelled chủ đề
2023: labelled năm
```

Now browse one topic by province. `shelf` has worked out that Huế is a province too. A path that
names two provinces is flagged with `!`, and listed under both.

```sh
shelf advice browse 'Đất đai' --by tỉnh
```
```text
Đất đai: 5 documents

Hà Nội (2)
  Hà Nội/Huế/Đất đai/guide.txt  ! tỉnh: Hà Nội + Huế
  Hà Nội/Đất đai/guide.txt
Huế (4)
  2024/Huế/Đất đai/guide.txt
  Huế/Đất đai/guide.txt
  Hà Nội/Huế/Đất đai/guide.txt  ! tỉnh: Hà Nội + Huế
  Đất đai/Huế/2023/guide.txt
```

| To | Run `shelf advice` with |
|-|-|
| See each name's kind, the reason for it, and the flagged paths | `survey` |
| Narrow by several names, and see what else to narrow by | `browse 'Đất đai' Huế` |
| See the whole shelf by year and then by province | `browse --by năm --by tỉnh` |
| Print just the paths, for another program | `find Huế`, or `find -0 Huế` for `xargs -0` |
| See the branches of one subject, or every scattered label | `scattered 'Đất đai'`, or `scattered` |
| Correct a guess, or say that a name is of no kind | `label KIND NAME`, or `ignore NAME` |
| Leave a name to be guessed again | `unlabel NAME` |
| Make two spellings one label, or part them again | `join 'Hà Nội' 'Ha Noi'`, or `split 'Ha Noi'` |

What you say always overrides a guess, and is saved in .shelf-labels.json at the top of the shelf.
Joined names have one label. A name with none of its own only borrows it, and is guessed again once
it's split off, so `split` undoes a mistaken join.

## Finding what applies to a caller

A caller from Ba Đình needs the guidance for Ba Đình, for all of Hà Nội and for the whole country.
Label the places and say once what lies within what. Then one search with `--for` finds it all:

```sh
for path in 'Đất đai/Ba Đình' 'Đất đai/Cầu Giấy' 'Toàn quốc/Đất đai'; do
  mkdir -p "advice/$path" && touch "advice/$path/guide.txt"
done
shelf advice label tỉnh Huế > /dev/null
shelf advice label quận 'Ba Đình' 'Cầu Giấy' > /dev/null
shelf advice within 'Hà Nội' 'Ba Đình' 'Cầu Giấy' > /dev/null
shelf advice ignore 'Toàn quốc' > /dev/null
shelf advice find 'Đất đai' --for 'Ba Đình'
```
```text
advice/Hà Nội/Huế/Đất đai/guide.txt
advice/Hà Nội/Đất đai/guide.txt
advice/Toàn quốc/Đất đai/guide.txt
advice/Đất đai/Ba Đình/guide.txt
```

The guidance for Cầu Giấy, and that for Huế alone, is left out. `browse` takes `--for` too, and
marks what isn't under the name as general. You can repeat it, as in `--for 'Ba Đình' --for 2023`.
The name needs a kind, which may be a guess, but it needs no folder.

**`--for` can mislead a caller in these cases, so read the survey before you rely on it.**
- Two districts with one name, such as `Châu Thành`, are one label. Putting it within both provinces
  mixes their guidance. Rename the folders, as in `Châu Thành (Bến Tre)`, and label each new name
  and put it within its own province.
- A city and a province rule each other out only if they have the same kind. Label Hà Nội as `tỉnh`
  like the provinces, and not as `thành phố`.
- A province that's not placed, or is wrongly guessed, can have its guidance offered to other
  provinces' callers, and theirs to its own. `label` it. A name with no folder never gets a guess.
- The same goes for a district that's within nothing. Put it `within` its province.
- A folder like `Toàn quốc` may be taken for a province, and left out. `ignore` it.

`within` also suits merged provinces and subtopics. A name may lie within several others, which need
no folders, and `detach` takes it out of them all. A document is *under* its path's labels and all
that they lie within, and every search, flag and count goes by that. One folder name is one label,
so to list `Hà Nội - Huế` under both provinces, `ignore` it and put it `within` each.

## Searching without accents

In a search, you can leave out all of a name's or a kind's accents and type `d` for `đ`, as in
`browse 'dat dai' --for hue --by nam`. If `hue` could be `Huế` or `Huệ`, you're asked which you
meant. If a folder is called `Hue`, it's a label of its own until you `join` the two. Then `hue`
finds only that folder, and warns of the look-alike:

    shelf: hue doesn't include Huế, which has the same letters

Commands that save take names just as they're typed, and give the same warning. If you labelled
`Hue` by mistake, `unlabel` it.

## Exit codes

`shelf` exits with 1 if a name or a kind isn't on the shelf or could be several, or if a `--for`
name has no kind. It exits with 2 for any other error. It exits with 3 if the answer is incomplete,
because part of the shelf couldn't be read or kept changing.

## What's proved, and what's tested

The proofs start from the folders that were found and the labels that were loaded, and most end
before anything is printed or saved. These rules are proved:
- **Staff's word stands.** A name has the kind that staff gave it, whatever was guessed. Joined
  names have the label of the one that they're listed under.
- **Each command does its job for every name that it's given.** Labelling leaves other labels alone,
  and a join never overrides a label. Only `within` and `detach` change what was put within what.
- **A split undoes a join** of two lone names. Neither command gives a name a label of its own or
  takes one away, and nor does repairing joins that were edited by hand.
- **Narrowing is exact.** It keeps just the folders that are under all the chosen labels, once each
  and in any order of choosing. `find` lists all their documents, and nothing more.
- **A caller gets what applies.** `--for` keeps the folders under the name, and just those others
  that NOTES.md calls general. If the name is in a province, it keeps no folder that's only under
  other provinces. That goes by the names' kinds, so it says nothing of the cases listed above.
- **Two provinces are flagged, and grouped under both.** A folder is flagged exactly when it's under
  two labels of one kind, and neither lies within the other.
- **A name without its accents picks the same label as the full name,** unless another label has the
  same letters. A search picks out every such look-alike on the shelf.
- **The survey counts each document once for each label that it's under.** A branch in `scattered`
  is the shortest start of a path that's under the whole subject.
- **A folder that's known to be unreadable isn't passed over.** The program can't then exit with 0
  or 1, and nor can it unless the check for moves has passed.
- **The mode that's chosen for a new labels file lets colleagues read and write it,** if it has the
  top folder's group and that group can read and write the folder. Fitting an access list to the
  file's group gives nobody more, and gives nobody less unless it reports that.
- **The only file that's read or replaced is the top folder's labels file, and a search never writes
  it.** This trusts Stet's file library, and doesn't cover where that name leads if it's a link.

These are checked as the program runs. It can read only the shelf and the labels file, and write
only the labels file. A labels file that's a symbolic link to a file on the shelf is refused just
before each use. No label may lie within itself when the labels are loaded or saved.

Everything else is only tested, including these:
- The guesses are tested on examples and made-up shelves. So a path is only sure to be flagged if
  staff have labelled both of its provinces.
- Which spellings are one name, and dropping their accents, are tested for every Vietnamese vowel.
- Passing your arguments to the proved steps, and printing the answers, are tested against simple
  models on generated shelves and commands.
- Finding the folders, and noticing a move, are tested with a failure or a move at each disk call.
- Saving the labels and reading them back are tested with crashes and simultaneous saves. A save
  from outside the file's group, by an access list, isn't tried with crashes.
- Setting the labels file's rights, and creating or changing no other file, are tested on a
  simulated disk and a real one, but never with a second account. The tests of access lists need
  root and `strace`, and the trace of what's opened needs `strace`. They're skipped otherwise.

## Sharing a shelf

A new labels file gets the top folder's group and its read and write permissions, whatever your
umask. One that's already there keeps its own. To share an older one, have its owner run these, with
660 if outsiders shouldn't read it:

    chgrp --reference=advice advice/.shelf-labels.json
    chmod 664 advice/.shelf-labels.json

If the top folder has an access list (a POSIX ACL), a new labels file gets one to match. If it
can't, your label is still saved, and you're warned that colleagues may be shut out. To let them in,
see who's on the list with `getfacl advice`, and have the file's owner give them the same rights, in
place of the `chmod`. Do that too for an older file, or after changing the folder's list:

    setfacl --set u::rw,g::-,o::-,u:lan:rw,g:staff:rw,g:readers:r advice/.shelf-labels.json

In a sticky folder, only the file's owner can count on saving, until you run `chmod -t advice`. If
saves keep saying that an update is blocked, a crash left a draft, so remove the file that the
message names. An older build can't read a labels file that has a `within`, so upgrade everyone
together.

## How it guesses

Names that sit side by side, or in the same position under names of one kind, are probably of one
kind. Names on the same path probably aren't. Spelling plays no part, so a stray `Mẫu đơn` among the
years is taken for a year. A name with no clear majority is "not placed", and you can still narrow
by it. Guesses are least sure on a small shelf where everyone shares the top folder, so read the
survey and add examples.

## Searching while others tidy

Each search reads the shelf afresh, and then checks that nothing has moved. It tries up to three
times before it says that the answer is incomplete. The check goes by each folder's time of last
change, so it can't notice these moves:
- It misses any move on a disk that doesn't keep those times, or on a network share that's showing
  old ones from its cache.
- It misses a move just after the folder's last change, if the disk's clock is behind this
  machine's.
- It can miss a name that moves to and fro within single ticks of the disk's clock, or that changes
  so often in a folder of hundreds that it slips past 17 listings in a row.
- After a move that follows the check, the answer is whole but has the old paths.

## Known limits

The two limits that matter most, on districts with one name and on cities, are beside `--for` above.
- A search usually takes about 4 seconds for 180,000 folders, but guessing can take minutes. With
  128,000 folders, in which each of 2,000 days shared a case with the next, one search took 173
  seconds.
- A chain of 5,000 names that lie within each other takes 3 to 7 seconds, or 15 seconds and 2 GB for
  `scattered` with no subject. With 3,500 of their folders inside one of them, the survey took 121
  seconds.
- A search doesn't say when it rests on a guess, such as a province that was taken for a district.
- A province whose only folder is inside another's may be taken for a topic, and so isn't flagged as
  a province until you label it.
- A link to a folder is listed but never followed, so the guidance behind it isn't found.
- A zero-width space makes another label that looks the same, and the survey doesn't point it out.
- A subfolder that's given as the shelf gets its own labels file, which the whole shelf never reads.
- A first save under `sudo` locks the owner of a private shelf out of the labels file.
- Shelves that share labels by a hard link part at the next save. Use a symbolic link instead.
- The first label can't be saved on a disk that says `chmod` isn't implemented, as some FUSE disks
  do.
