# shelf

Volunteers file advice by province and then topic, or start with the year, or with the topic. Give
`shelf` an example of each kind of folder name, and it works out the rest from where they occur.
You can then browse by any of them, in any order, and see where a subject is scattered.

Build it on Linux with `stet release -o out/shelf`, and put out/ on your PATH.

## Try it

    for path in 'Hà Nội/Đất đai' 'Hà Nội/Lao động' 'Huế/Đất đai' '2023/Hà Nội/Hôn nhân' \
        '2024/Huế/Đất đai' 'Đất đai/Cần Thơ/2023' 'Đất đai/Ha Noi/2024' 'Hà Nội/Huế/Đất đai'; do
      mkdir -p "advice/$path" && touch "advice/$path/hướng dẫn.txt"
    done

    shelf advice label tỉnh 'Hà Nội'       # one example of each kind
    shelf advice label 'chủ đề' 'Đất đai'
    shelf advice label năm 2023
    shelf advice survey                    # each name's kind and why, look-alikes and flags
    shelf advice join 'Hà Nội' 'Ha Noi'    # different accents stay apart until you say so

    shelf advice browse 'Đất đai' Huế      # the documents, and what else to narrow by
    shelf advice browse --by năm --by tỉnh # the shelf as if everyone had filed it that way
    shelf advice scattered                 # each kind's labels that are in several branches
    shelf advice scattered 'Đất đai'       # the branches of one subject
    shelf advice find -0 Huế | xargs -0 ls -l

To correct a guess, `label` the name, or `ignore` it if it's of no kind. `unlabel` and `split` undo
labels and joins. They're saved in .shelf-labels.json at the top of the shelf. The catalog is built
afresh for each command, which takes about 4 seconds for 200,000 documents in 180,000 folders.

Joined names have one label. A name that you haven't labelled or ignored itself only borrows it, and
goes back to inference once it's no longer joined with a name that has its own. So `split` undoes a
mistaken join.

One folder name is one label. So a folder called `Hà Nội - Huế` isn't flagged, or listed under
either province, as `Hà Nội/Huế/` is, until you `ignore` it and put it `within` each of them.

It exits with 1 if a name or a kind isn't on the shelf or could be several, or a `--for` name has no
kind. It exits with 2 for any other error, and 3 if it answered but part of the shelf couldn't be
read.

## Searching without accents

With the Vietnamese keyboard off, leave out all of a name's accents, and type `d` for `đ`:

    shelf advice browse 'dat dai' --for hue --by nam

That prints just what `browse 'Đất đai' --for Huế --by năm` does. It works in `find`, `browse` and
`scattered`. Commands that save labels take names just as they're typed. Half-accented `Hà Noi`
finds nothing, and nor does `hanoi`.

Names with different accents still stay apart until you `join` them. If `hue` could be `Huế` or
`Huệ`, you're asked which you meant. **If a folder is called `Hue`, then `hue` finds only that
one**, and not `Huế`. The survey lists such pairs. Likewise, once you've given `Hue` a kind,
`--for hue` means `Hue`, even if it has no folder. If that was a slip, `unlabel` it. After `--for`,
only names with a kind count, so `--for hue` means `Huế` if `Huệ` has none.

## Finding what applies to a caller

A caller from Ba Đình needs the guidance for Ba Đình, for all Hà Nội and for the whole country. Say
once what lies within what, and one search finds it all. On the shelf above:

    for path in 'Đất đai/Ba Đình' 'Đất đai/Cầu Giấy' 'Toàn quốc/Đất đai'; do
      mkdir -p "advice/$path" && touch "advice/$path/hướng dẫn.txt"
    done

    shelf advice label quận 'Ba Đình' 'Cầu Giấy'
    shelf advice within 'Hà Nội' 'Ba Đình' 'Cầu Giấy'
    shelf advice ignore 'Toàn quốc'
    shelf advice browse 'Đất đai' --for 'Ba Đình'

That prints these lines, and then what else to narrow by:

    Đất đai, for Ba Đình: 5 documents

    Documents
      Hà Nội/Huế/Đất đai/hướng dẫn.txt  (general)  ! tỉnh: Hà Nội + Huế
      Hà Nội/Đất đai/hướng dẫn.txt  (general)
      Toàn quốc/Đất đai/hướng dẫn.txt  (general)
      Đất đai/Ba Đình/hướng dẫn.txt
      Đất đai/Ha Noi/2024/hướng dẫn.txt  (general)

`--for` keeps the documents under that name, and marks the others that apply as general. It leaves
out those for another district of Hà Nội, or for another province. Repeat it to add `--for 2023`.
`find` takes it too. The name needs a kind, but no folder.

**Read the survey before you rely on it.** `--for` only rules out what it can place:
- A province that's "not placed" has no kind, so its guidance can pass as general. And if it's the
  caller's own, every other province's can. `label` it. A name with no folder never gets a guess.
- A district that's within nothing can pass as general for a caller from any province. A caller from
  that district can be offered any province's guidance. Put it `within` its province.
- `ignore` a folder like `Toàn quốc`. Otherwise it may be taken for a province, and left out.

`within` also suits merged provinces, subtopics and folders like `Đất đai 2023`. A name may lie
within several, and lies within whatever they do, but never within itself. A document is *under* its
path's labels and all that they lie within, and narrowing, `--by`, flags and counts all go by that.
An outer name needs no folder. `detach` takes a name out of all that it was put within.

`find` follows a chain of 50,000 names in under a second. The other queries, and `--for`, follow the
chain above each folder. With a folder for each of 5,000 names in one chain they take 2 to 5
seconds, and `scattered` with no subject takes 15 seconds and 2 GB.

An older build can't read a labels file that has a `within`, so upgrade everyone together.

## Sharing a shelf

A new .shelf-labels.json gets the top folder's group, and its read and write permissions, whatever
your umask. So 2775 and 775 give 664, 770 gives 660, and 700 gives 600. If you can't give it that
group, your label is still saved, and the file's group gets only what everyone else does.

A labels file that's already there keeps its group and permissions, as does one that a link leads
to. To share an older one, have its owner run these, with 660 if outsiders shouldn't read it:

    chgrp --reference=advice advice/.shelf-labels.json
    chmod 664 advice/.shelf-labels.json

In a sticky folder, such as one of mode 1777 or 3775, only the file's owner can count on saving,
since a save replaces the file. `chmod -t advice` lifts that limit.

A save starts with a hidden draft, which is private for an instant. A colleague who saves just then
may be told that an update is blocked, but their save tries again by itself. If it still fails, a
crash left the draft, so remove the file that the message names.

## How it guesses

Names that sit side by side, or in the same position under names of one kind, are probably one kind.
Names on the same path probably aren't. Where volunteers mix kinds in one folder, a name also has to
hold the same kind of thing as its neighbor. A name with no clear majority is left as "not placed",
and you can still narrow by it.

If only the odd path nests two names that belong at the same depth, as `Hà Nội/Huế/Đất đai` does,
it's read as if the inner one weren't there. So both are still provinces, and the path is flagged.
That covers one path, or up to one in ten, where the volunteers otherwise file in one order.
Elsewhere such a path can leave a province unplaced, and then it isn't flagged until you label that.

Spelling plays no part, so a stray `Mẫu đơn` among the years is taken for a year. Guesses are least
sure on a small shelf where everyone shares the top folder. Provinces and years that sit side by
side and both hold topics may be left unplaced or mixed up. Read the survey, and add examples.

## What's proved, and what's tested

Proved, each with where its proof stops:
- **Staff's word stands.** The catalog gives a name the kind that staff gave it, or none if they
  ignored it, whatever was inferred. Joined names are never left to inference while one of them has
  a staff label, but if their labels differ, that of the name they're listed under counts. `label`,
  `ignore` and `unlabel` apply to every name that's given, and leave other labels alone. `join`
  lists all its names under the first one's label, and never overrides a staff label, and each of
  its steps merges just two labels. `split` frees each name. These proofs are about one command, in
  memory.
- **A split undoes a join.** Neither command gives a name a label of its own, or takes one away.
  A name only borrows a label while it's joined with one that has its own, and names that stay
  joined after a split keep their label if one of them does. Joining two lone names and splitting
  either leaves every name's label as it was. That this survives saving, and that the printed
  answers are then the same, is only tested.
- **Loading drops no name's own label.** Each entry of the labels file keeps its own label, and a
  chain, a cycle or a join to a missing entry can't override one. Parsing the JSON and collecting
  its joins and its borrowers are only tested, as is that a sound file is accepted.
- **A new labels file's mode lets colleagues in.** If the file has the folder's group, and that
  group may read and write the folder, the mode that's chosen lets it read and write the file.
  Outsiders get just the folder's read and write permissions for them. Setting the group and that
  mode is only tested.
- **`within` and `detach` do just that.** `within` adds a link from each name, `detach` removes
  those from each name and the names joined with it, and no other command changes a link. Neither
  changes a label or a join. In the catalog, the links are just those, each holding for its names'
  whole labels. That they survive saving, and that no guess changes, is only tested.
- **The catalog is complete.** It has each folder that was found, once, with all its documents.
  A folder's labels are the names in its own path, after joins, and a name that you type in full
  becomes a label in the same way. Walking the tree, and which spellings are one name, are only
  tested.
- **A name without its accents picks the same label.** In a search or after `--for`, it picks the
  label that the full name does, unless another label is called just that, or could be typed there
  with the same letters. A name that's on the shelf never picks another label, and one that could be
  several is refused. Dropping the accents and comparing the letters are only tested, as is that the
  printed answers are the same. Looking up one kind is proved to follow the same rule, but passing
  it on to `--by` is only tested.
- **Searching saves nothing.** `survey`, `find`, `browse` and `scattered` never create or write the
  labels file.
- **Narrowing is exact.** It keeps just the folders that are under all the chosen labels, however
  long the chain, once each, in either order of choosing. `find` lists all their documents, and
  nothing more.
- **A caller gets what applies.** `--for` keeps just the folders that its rule in NOTES.md does, and
  so all those under the name. If the name is in a province, a folder that's kept and is under any
  province is under one that the name is in. Here a province is a label of that kind, so this says
  nothing of one that's unplaced. Printing `(general)` is only tested.
- **Two provinces are flagged, and grouped under both.** A folder has a flag exactly when it's under
  two labels of one kind, neither within the other. Grouping by a kind puts it once under each label
  of that kind that it's under, or under "none" if there's none. The flag's wording and order, and
  the levels of `--by`, are only tested.
- **Counts and branches.** The survey counts each document once for each label that it's under. A
  subject's branch is the shortest start of a path that's under the whole subject. Other counts, and
  the printing of all these lists, flags and counts, are only tested.
- **Advice files are left alone.** The program lists folders and looks at names, and the only file
  that it reads or replaces is .shelf-labels.json. It sets no permissions by a file's name. That it
  creates only that file, and sets only that one's permissions, is tested, and checked at run time.
  This trusts Stet's file library. The proof doesn't cover where that name leads. A symbolic link
  that ends on the shelf is refused at run time, just before each use. A hard link, a link to an
  outside file and a link that's swapped in after that check are followed, and the file that they
  lead to counts as labels.
- **A partial answer isn't a success.** Once the listing meets something that it can't read, the
  program can't exit with 0 or 1. That the walk passes on every failure is only tested, as are the
  warning and the choice between 2 and 3.

Checked at run time:
- It can read only the shelf and the labels file, and write only the labels file.
- No label lies within itself. That's checked on every load and every save, and labels that pass the
  check are proved to have no loop. That nothing else is refused as a loop is only tested.

Only tested:
- Inference, on examples and made-up shelves. So a path is only sure to be flagged if staff have
  labelled both of its provinces.
- That composed and decomposed letters match and other accents don't, for every Vietnamese vowel.
- Runs of staff commands, each saved and read back, against a model (src/staff_model.tests).
- What `find`, `browse` and `scattered` print, and the survey's counts and flags, against a model
  (src/shelf_model.tests). The shelves and staff commands are generated, with nested names, callers
  and up to three levels of `--by`. The model takes the inferred kinds from the survey.
- That labels survive crashes and simultaneous edits.
- The labels file's group and mode, on a simulated disk and a real one. No test uses a second real
  account, so the tests look at the permissions that a colleague would meet.
- Each query with a folder that can't be read, and `survey` and `find` with each disk call failing.
- That the built program opens no advice file, by tracing each command. This needs `strace`, and is
  skipped without it.
