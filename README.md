# shelf

Volunteers file advice by province and then topic, or start with the year, or with the topic. Give
`shelf` an example of each kind of folder name, and it works out the rest from where they occur.
You can then browse by any of them, in any order, and see where a subject is scattered.

Build it on Linux with `stet release -o out/shelf`, and put out/ on your PATH.

## Try it

    for path in 'Hà Nội/Đất đai' 'Hà Nội/Lao động' 'Huế/Đất đai' '2023/Hà Nội/Hôn nhân' \
        '2024/Huế/Đất đai' 'Đất đai/Cần Thơ/2023' 'Đất đai/Ha Noi/2024' 'Hà Nội/Huế/Đất đai'; do
      mkdir -p "advice/$path" && touch "advice/$path/hướng dẫn.txt"
    done

    shelf advice label tỉnh 'Hà Nội'       # one example of each kind
    shelf advice label 'chủ đề' 'Đất đai'
    shelf advice label năm 2023
    shelf advice survey                    # each name's kind and why, look-alikes and flags
    shelf advice join 'Hà Nội' 'Ha Noi'    # different accents stay apart until you say so

    shelf advice browse 'Đất đai' Huế      # the documents, and what else to narrow by
    shelf advice browse --by năm --by tỉnh # the shelf as if everyone had filed it that way
    shelf advice scattered                 # each kind's labels that are in several branches
    shelf advice scattered 'Đất đai'       # the branches of one subject
    shelf advice find -0 Huế | xargs -0 ls -l

To correct a guess, `label` the name, or `ignore` it if it's of no kind. `unlabel` and `split` undo
labels and joins. They're saved in .shelf-labels.json at the top of the shelf. The catalog is built
afresh for each command, which takes about 4 seconds for 200,000 documents in 180,000 folders.

Joined names have one label. A name that you haven't labelled or ignored itself only borrows it, and
goes back to inference once it's no longer joined with a name that has its own. So `split` undoes a
mistaken join.

One folder name is one label. So a folder called `Hà Nội - Huế` isn't flagged, or listed under
either province, as `Hà Nội/Huế/` is, until you `ignore` it and put it `within` each of them.

It exits with 1 if a name or a kind isn't on the shelf or could be several, or a `--for` name has no
kind. It exits with 2 for any other error, and 3 if it answered but part of the shelf couldn't be
read, or kept changing.

## Searching while others tidy

After reading the shelf, a search or the survey checks that no folder or document has come, gone or
moved meanwhile. If one has, it reads the shelf again, up to three times in all. Then it gives what
it found, says that the answer is incomplete and exits with 3. It may do that at once if a folder
vanishes just as it's opened. Saving labels or editing a document in place is no reason to warn, and
nor are hidden files, unless they keep changing in several folders at once.

The check goes by each folder's time of last change, so these moves can't be noticed:
- Any move on a disk that doesn't keep those times, or on a network share that's still showing old
  ones from its cache.
- A move within a tick of the disk's clock after the folder's last change, if that clock is behind
  this machine's.
- A name that's changed over and over in a folder of hundreds, so that it slips past 17 listings in
  a row. Likewise, one that moves to and fro within single ticks of the disk's clock.
- A move that comes after the check. The answer is then whole, but has the old paths.

## Searching without accents

With the Vietnamese keyboard off, leave out all of a name's accents, and type `d` for `đ`:

    shelf advice browse 'dat dai' --for hue --by nam

That prints just what `browse 'Đất đai' --for Huế --by năm` does. It works in `find`, `browse` and
`scattered`. Commands that save labels take names just as they're typed. Half-accented `Hà Noi`
finds nothing, and nor does `hanoi`.

Names with different accents still stay apart until you `join` them. If `hue` could be `Huế` or
`Huệ`, you're asked which you meant. If a folder is called `Hue`, then `hue` finds only that one,
and warns on standard error:

    shelf: hue doesn't include Huế, which has the same letters

Likewise, once you've given `Hue` a kind, `--for hue` means `Hue`, even if it has no folder. If that
was a slip, `unlabel` it. After `--for`, only names with a kind count, so `--for hue` means `Huế` if
`Huệ` has none. Either way, you're told of the other labels that are on the shelf or have a kind.
`--by tinh` warns of other kinds, and a command such as `detach 'Ba Dinh'` of other saved names or
kinds. Joined names give no warning, and nor does one that's typed with accents.

## Finding what applies to a caller

A caller from Ba Đình needs the guidance for Ba Đình, for all Hà Nội and for the whole country. Say
once what lies within what, and one search finds it all. On the shelf above:

    for path in 'Đất đai/Ba Đình' 'Đất đai/Cầu Giấy' 'Toàn quốc/Đất đai'; do
      mkdir -p "advice/$path" && touch "advice/$path/hướng dẫn.txt"
    done

    shelf advice label quận 'Ba Đình' 'Cầu Giấy'
    shelf advice within 'Hà Nội' 'Ba Đình' 'Cầu Giấy'
    shelf advice ignore 'Toàn quốc'
    shelf advice browse 'Đất đai' --for 'Ba Đình'

That prints these lines, and then what else to narrow by:

    Đất đai, for Ba Đình: 5 documents

    Documents
      Hà Nội/Huế/Đất đai/hướng dẫn.txt  (general)  ! tỉnh: Hà Nội + Huế
      Hà Nội/Đất đai/hướng dẫn.txt  (general)
      Toàn quốc/Đất đai/hướng dẫn.txt  (general)
      Đất đai/Ba Đình/hướng dẫn.txt
      Đất đai/Ha Noi/2024/hướng dẫn.txt  (general)

`--for` keeps the documents under that name, and marks the others that apply as general. It leaves
out those for another district of Hà Nội, or for another province. `Hà Nội/Huế/` is Hà Nội's too, so
it's kept, even if both are `within` Toàn quốc. Repeat `--for` to add `--for 2023`. `find` takes it
too. The name needs a kind, but no folder.

**Read the survey before you rely on it.** `--for` only rules out what it can place:
- A province that's "not placed" has no kind, so its guidance can pass as general. And if it's the
  caller's own, every other province's can. `label` it. A name with no folder never gets a guess.
- A district that's within nothing can pass as general for a caller from any province. A caller from
  that district can be offered any province's guidance. Put it `within` its province.
- `ignore` a folder like `Toàn quốc`. Otherwise it may be taken for a province, and left out.

`within` also suits merged provinces, subtopics and folders like `Đất đai 2023`. A name may lie
within several, and lies within whatever they do, but never within itself. A document is *under* its
path's labels and all that they lie within, and narrowing, `--by`, flags and counts all go by that.
An outer name needs no folder. `detach` takes a name out of all that it was put within.

`find` follows a chain of 50,000 names in under a second. The other queries, and `--for`, follow the
chain above each folder. With a folder for each of 5,000 names in one chain they take 2 to 5
seconds, and `scattered` with no subject takes 15 seconds and 2 GB.

An older build can't read a labels file that has a `within`, so upgrade everyone together.

## Sharing a shelf

A new .shelf-labels.json gets the top folder's group, and its read and write permissions, whatever
your umask. So with no access list, 2775 and 775 give 664, 770 gives 660, and 700 gives 600. If you
can't give it that group, your label is still saved, and the file's group gets only what everyone
else does.

A labels file that's already there keeps its group and permissions, as does one that a link leads
to. To share an older one, have its owner run these, with 660 if outsiders shouldn't read it:

    chgrp --reference=advice advice/.shelf-labels.json
    chmod 664 advice/.shelf-labels.json

If the top folder has an access list (a POSIX ACL), a new labels file gets a list that lets people
read and write as the folder's does, and names the folder's owner. Entries that new files would
inherit don't count. If that can't be arranged, your label is still saved, nobody else gets more
than the folder gives them, and you're warned that colleagues may be shut out.

Anyone whom the file's list lets write can save. If they aren't in the file's group, it takes
theirs, and the old group keeps its rights by name. That doesn't work through a link.

To let colleagues in, see who's on the list with `getfacl advice`, and have the file's owner give
them the same rights, in place of the `chmod` above. Do that too for an older file, or after
changing the folder's list:

    setfacl --set u::rw,g::-,o::-,u:lan:rw,g:staff:rw,g:readers:r advice/.shelf-labels.json

In a sticky folder, such as one of mode 1777 or 3775, only the file's owner can count on saving,
since a save replaces the file. `chmod -t advice` lifts that limit.

A save starts with a hidden draft, which is private for an instant. A colleague who saves just then
may be told that an update is blocked, but their save tries again by itself. If it still fails, a
crash left the draft, so remove the file that the message names.

## How it guesses

Names that sit side by side, or in the same position under names of one kind, are probably one kind.
Names on the same path probably aren't. Where volunteers mix kinds in one folder, a name also has to
hold the same kind of thing as its neighbor. A name with no clear majority is left as "not placed",
and you can still narrow by it.

If only the odd path nests two names that belong at the same depth, as `Hà Nội/Huế/Đất đai` does,
it's read as if the inner one weren't there. So both are still provinces, and the path is flagged.
That covers one path, or up to one in ten, where the volunteers otherwise file in one order.
Elsewhere such a path can leave a province unplaced, and then it isn't flagged until you label that.

Spelling plays no part, so a stray `Mẫu đơn` among the years is taken for a year. Guesses are least
sure on a small shelf where everyone shares the top folder. Provinces and years that sit side by
side and both hold topics may be left unplaced or mixed up. Read the survey, and add examples.

## What's proved, and what's tested

The proofs start from the folders that were found and the labels that were loaded, and end before
anything is printed or saved, unless a rule says otherwise. So these are only tested: finding the
folders, deciding which spellings are one name, handing your arguments to the proved steps, printing
their answers, and saving labels so that they read back the same.

Proved about staff's commands:
- **Staff's word stands.** A name has the kind that staff gave it, or none if they ignored it,
  whatever was inferred. Joined names are never left to inference while one has a staff label. If
  their labels differ, that of the name they're listed under counts.
- **Each command does just its job.** `label`, `ignore` and `unlabel` apply to every name that's
  given, and leave other labels alone. `join` lists all its names under the first one's label, and
  never overrides a staff label. `split` frees each name.
- **A split undoes a join.** Joining two lone names and splitting either leaves every name's label
  as it was. Neither command gives a name a label of its own, or takes one away. A name only borrows
  a label while it's joined with one that has its own. Names that stay joined after a split keep
  their label, if one of them has its own.
- **`within` and `detach` change only what lies within what.** `within` puts each name in the outer
  one, `detach` takes each out of everything, and no other command does either. Both hold for the
  names that are joined with those given. That they change no guess is only tested.
- **Loading drops no name's own label.** Joins that were edited by hand into a chain or a cycle, or
  that lead to a missing entry, can't override one. Reading each entry from the JSON is only tested,
  as is that a sound file is accepted.
- **A new labels file's mode lets colleagues in,** on a shelf with no access list. If the file has
  the folder's group, and that group may read and write the folder, the mode that's chosen lets it
  read and write the file. Outsiders get the read and write permissions that the folder gives them.
  Setting the group and that mode is only tested.
- **Fitting an access list to the file's group gives nobody more.** Nor does it give anyone less,
  unless it reports that. Where the list can't be set, the rights that are chosen for others are
  ones that everyone has. Reading the list, naming the folder's owner in it, setting it or a mode,
  and the warning are only tested.

Proved about searches:
- **Nothing that was found is dropped.** The catalog has each folder that was found, once, with all
  its documents. A folder's labels are the names in its path, after joins. Hidden names and what's
  behind a link are never looked for.
- **A folder that's known to be unreadable isn't passed over.** Once the listing reports one, the
  program can't exit with 0 or 1. Nor can it unless the check for moves has passed. The warning and
  the choice between 2 and 3 are only tested, as is that the check notices a move.
- **A name without its accents picks the same label as the full name,** in a search or after
  `--for`, unless another label has the same letters. If that one is spelled just as you typed, it's
  the one that's meant, even if it's only an outer name with no folder. Otherwise, a name that could
  be several labels is refused. The kind after `--by` follows the same rule. Dropping the accents
  and comparing the letters are only tested.
- **A search misses no look-alike.** For a name without accents, it picks out just the names with
  those letters that have another label and are on the shelf, or after `--for`, have a kind.
  Comparing the letters and printing the warnings are only tested, as are the warnings on kinds and
  those of commands that save.
- **Narrowing is exact.** It keeps just the folders that are under all the chosen labels, once each,
  in either order of choosing, however long the chain of `within`. `find` lists all their documents,
  and nothing more.
- **A caller gets what applies.** `--for` keeps all the folders under the name, and just those
  others that NOTES.md calls general. If the name is in a province, it keeps no folder that's only
  under other provinces. It does keep one that its province shares with others outside it, if no
  other label with a kind is over that folder. Both hold for names that have the kind of a province,
  so they say nothing of one that's unplaced or wrongly guessed.
- **Two provinces are flagged, and grouped under both.** A folder has a flag exactly when it's under
  two labels of one kind, neither within the other. Grouping by a kind puts it once under each label
  of that kind that it's under, or under "none". The flag's wording and the nesting of `--by`'s
  levels are only tested.
- **Counts and branches.** The survey counts each document once for each label that it's under. A
  subject's branch is the shortest start of a path that's under the whole subject. Other counts are
  only tested.

Proved about the whole program, trusting Stet's file library:
- **Searching saves nothing.** `survey`, `find`, `browse` and `scattered` never create or write the
  labels file.
- **Advice files are left alone.** The program lists folders and looks at names, and the only file
  that it reads or replaces is the top folder's labels file. It sets permissions only on a file
  that it has open. That it creates no other file, and sets no other's
  permissions, is tested, and checked at run time. The proof doesn't cover where the name
  .shelf-labels.json leads. A symbolic link that ends on the shelf is refused at run time, just
  before each use. A hard link, a link to an outside file and a link that's swapped in after that
  check are followed, and the file they lead to counts as labels.

Checked at run time:
- It can read only the shelf and the labels file, and write only the labels file.
- No label lies within itself. That's checked on every load and every save, and labels that pass the
  check are proved to have no loop. That nothing else is refused as a loop is only tested.

Only tested:
- Inference, on examples and made-up shelves. So a path is only sure to be flagged if staff have
  labelled both of its provinces.
- That composed and decomposed letters match and other accents don't, for every Vietnamese vowel.
- Runs of staff commands, each saved and read back, against a model (src/end_to_end/staff_model.tests).
- What `find`, `browse` and `scattered` print, and the survey's counts and flags, against a model
  (src/end_to_end/shelf_model.tests). The shelves and staff commands are generated, with nested names, callers
  and up to three levels of `--by`. The model takes the inferred kinds from the survey.
- That labels survive crashes and simultaneous edits. A save from outside the file's group, by an
  access list, is tried with simultaneous edits and a failing disk, but not with crashes.
- The labels file's group and mode, on a simulated disk and a real one. No test uses a second real
  account, so the tests look at the permissions that a colleague would meet. Access lists are tried
  only on a real disk, by a Python script that's skipped without root or `strace`.
- Each query with a folder that can't be read, and `survey` and `find` with each disk call failing.
- `survey` and `find` with generated moves before each of their disk calls. `find` is also tried on
  a real disk, while a folder keeps moving or labels keep being saved.
- That the built program opens no advice file, by tracing each command. This needs `strace`, and is
  skipped without it.
