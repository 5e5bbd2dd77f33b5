# shelf

Volunteers file advice by province and then topic, or start with the year, or with the topic. Give
`shelf` an example of each kind of folder name, and it works out the rest from where they occur.
You can then browse by any of them, in any order, and see where a subject is scattered.

Build it on Linux with `stet release -o out/shelf`, and put out/ on your PATH.

## Try it

    for path in 'Hà Nội/Đất đai' 'Hà Nội/Lao động' 'Huế/Đất đai' '2023/Hà Nội/Hôn nhân' \
        '2024/Huế/Đất đai' 'Đất đai/Cần Thơ/2023' 'Đất đai/Ha Noi/2024' 'Hà Nội/Huế/Đất đai'; do
      mkdir -p "advice/$path" && touch "advice/$path/hướng dẫn.txt"
    done

    shelf advice label tỉnh 'Hà Nội'       # one example of each kind
    shelf advice label 'chủ đề' 'Đất đai'
    shelf advice label năm 2023
    shelf advice survey                    # each name's kind and why, look-alikes and flags
    shelf advice join 'Hà Nội' 'Ha Noi'    # different accents stay apart until you say so

    shelf advice browse 'Đất đai' Huế      # the documents, and what else to narrow by
    shelf advice browse --by năm --by tỉnh # the shelf as if everyone had filed it that way
    shelf advice scattered                 # the labels that are in several branches
    shelf advice scattered 'Đất đai'       # the branches of one subject
    shelf advice find -0 Huế | xargs -0 ls -l

To correct a guess, `label` the name, or `ignore` it if it's of no kind. `unlabel` and `split` undo
labels and joins. They're saved in .shelf-labels.json at the top of the shelf. The catalog is built
afresh for each command, which takes about 4 seconds for 200,000 documents in 180,000 folders.

It exits with 1 if a name or a kind isn't on the shelf, 2 for any other error, and 3 if it answered
but part of the shelf couldn't be read.

## How it guesses

Names that sit side by side, or in the same position under names of one kind, are probably one kind.
Names on the same path probably aren't. Where volunteers mix kinds in one folder, a name also has to
hold the same kind of thing as its neighbor. A name with no clear majority is left as "not placed",
and you can still narrow by it.

Spelling plays no part, so a stray `Mẫu đơn` among the years is taken for a year. Guesses are least
sure on a small shelf where everyone shares the top folder. Read the survey, and add examples.

## What's proved, and what's tested

Proved:
- The catalog gives a name the kind that staff gave it, or none if they ignored it, whatever was
  inferred. Labelling one name leaves other labels alone, and a join never overrides a staff label.
- A join merges just the two labels that it's given.
- Narrowing keeps exactly the folders that have all the chosen labels, in either order of choosing.
- A folder's labels clash exactly when two of them differ and are of one kind. Its headings for a
  kind are all its labels of that kind, or "none" if it has no such label.
- A subject's branch is the shortest start of a path that names the whole subject.

Checked at run time: it can read only the shelf, and write only the labels file.

Only tested:
- Inference, on examples and made-up shelves.
- That composed and decomposed letters match and other accents don't, for every Vietnamese vowel.
- Reading the tree, turning paths into labels, and printing the lists, flags and counts. `find`,
  `browse --by` and `scattered` are also compared with a simple model.
- That labels read back as they were saved, and survive crashes and simultaneous edits.
