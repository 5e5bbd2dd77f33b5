# Reviews

## 2027-01-08, of 71e7775

Tried on the built program: the README's examples; odd names (not UTF-8, blank, with line breaks);
4,800 random searches with and without accents; 1,400 made-up shelves with one two-province path;
labels files that were cut short, edited by hand or links; 80 saves at once through a link; saves
that were killed or met a failing disk; folders that fail to list; a folder renamed during a search;
and large shelves. Three bugs turned up. Saving from a second real account wasn't tried.

### Bug 1. A folder that's renamed during a search is left out, with no warning

    mkdir -p 's/Hà Nội/Đất đai' 's/Yên Bái/Đất đai'
    touch 's/Hà Nội/Đất đai/a' 's/Yên Bái/Đất đai/b'
    seq -f 's/Hà Nội/Hồ sơ %g' 50000 | xargs -d '\n' mkdir    # so that the search takes a moment
    (sleep 0.1; mv 's/Yên Bái' 's/YÊN BÁI') & shelf s find 'Đất đai'; echo $?

**Right:** both documents, or else "the answer is incomplete" and exit 3. `b` was on the shelf the
whole time, under the same labels, and rule 7 in NOTES.md says that a part is never passed off as the
whole. Volunteers tidy a shared shelf while staff search it.

**Got:** just `s/Hà Nội/Đất đai/a`, nothing on standard error, and exit 0, five times out of five.
With the same rename, `find 'Yên Bái'` said "no folder is named Yên Bái" and exited with 1.

### Bug 2. The survey takes minutes once staff have entered the country's communes

    seq -f 's/Hồ sơ %g' 180000 | xargs -d '\n' mkdir -p
    seq -f 'Xã %g' 3321 | xargs -d '\n' shelf s label xã
    time shelf s survey

**Right:** a few seconds. The README gives about 4 for a shelf of this size. It says that a caller's
name needs no folder, so staff would enter every commune, and it tells them to read the survey.

**Got:** 106 seconds. The survey took 2.5 before the `label`, and `browse` still does. With 34
provinces, each commune `within` one and 300 of them with folders, the survey took 2 minutes, and
11 seconds on a shelf of 20,000 folders. With 10,000 communes it took 6 minutes, on a busy machine.

### Bug 3. One more correct label makes a search take minutes

There's a folder for each day, with its forms and its cases, and one case runs on to the next day:

    seq 0 1999 | awk '{ print "s/Ngày " $1 "/Biểu mẫu"
      for (c = 0; c <= 30; c++) print "s/Ngày " $1 "/Vụ " 30 * $1 + c "/Đơn" }' |
      xargs -d '\n' mkdir -p
    touch 's/Ngày 7/Vụ 215/Đơn/a'
    shelf s label vụ 'Vụ 0'
    shelf s label loại Đơn 'Biểu mẫu'
    time shelf s find 'Vụ 215'

**Right:** a few seconds, as the README gives for more folders than these 128,000. With `Biểu mẫu`
unlabelled, it takes under 4.

**Got:** the right path, after 197 seconds. With 1,000 days it took 44.

### For the owner to decide

README.md or NOTES.md allows each of these, but each can mislead a caller. All exit with 0 and print
no warning, except where it says otherwise.

1. **One command typed without accents changes everyone's later searches.** Staff now search with
   the keyboard off, but saving takes names as they're typed. Should it warn of a look-alike?
   - After `within 'Ha Noi' 'Ba Đình'`, `find 'ha noi'` lists only Ba Đình's documents, and none
     from `Hà Nội/`, though no folder is called `Ha Noi`.
   - After `label tỉnh 'Ha Noi'`, `find --for 'ha noi'` leaves out all of `Hà Nội/`.
   - After `label tinh 'Can Tho'`, `browse --by tinh` puts every document under "(no tinh)".
2. **An empty folder `Hue` makes `find hue` print nothing,** though `Huế/` has documents. This is the
   open question in NOTES.md.
3. **`--for hue` can pick a name that's only a typo.** If `Huế/` is unplaced and someone labelled
   `Huệ`, which has no folder, the search is for Huệ. `browse` shows that in its title, but `find`
   doesn't.
4. **A province that's guessed to be a district is offered to other provinces' callers.** Take
   `Đất đai/Ba Đình/`, `Đất đai/Cần Thơ/` and `Huế/Đất đai/`, with all but `Cần Thơ` labelled. It's
   taken for a quận, so `find --for Huế` lists its guidance, and `--for 'Cần Thơ'` lists Huế's. That's
   the harm in rule 12. Should a search say when its answer rests on a guess?
5. **A province whose only folder is inside another's isn't flagged as a province.** With
   `Hà Nội/Huế/Đất đai/` beside `Hà Nội/Đất đai/`, and no other `Huế`, it's taken for a topic, and the
   flag reads `! chủ đề: Huế + Đất đai`.
6. **Guidance behind a link to a folder is never found.** If `Hà Nội` is such a link,
   `find 'Đất đai'` leaves out what's in it, and `find 'Hà Nội'` exits with 1.
7. **A zero-width space at the end of `Hà Nội` makes another label** that looks the same, and the
   survey doesn't list the two as spelled alike.

## 2027-01-08, second review, of 7bd7289

Tried on the built program, where the first review didn't look: shelves shared by access lists
(ACLs); disks without permissions, hard links or newer system calls; slow saves, and searches during
60 first saves; odd paths to the shelf; a full or closed output; a shelf inside another; 40,000 odd
Unicode names, saved and read back; commands with 50,000 names; inference on 384 random shelves in
mixed orders, and on about 100 with a backup or a dragged folder inside; and names that lie within
several others. Three more bugs turned up. No second account or special disk was at hand, so the
permissions were read off the file, and `strace` supplied the refusals where that's shown.

### Bug 4. On a shelf that's shared by an access list, the first save locks colleagues out

The ACLs were set through their extended attributes, and are given here in `setfacl`'s form. The top
folder has mode 770, and staff reach it through an entry for their group, which new files inherit.
The saver isn't in the folder's own group, which is what the refused `fchown` stands for:

    mkdir -p s/Huế; chgrp office s; chmod 770 s
    setfacl -m g:staff:rwx,d:g:staff:rwx s
    strace -f -o /dev/null -e inject=fchown:error=EPERM shelf s label tỉnh Huế

**Right:** staff can read and write the labels file, as they can any other file that's made there.
Every command reads it, so without that they can't even search.

**Got:** exit 0, no warning, and mode 600. The entry for staff is there, but with `mask::---`, so it
grants nothing. A plain file that was made beside it had `mask::rw-`.

It also goes wrong with no refusal, when the list isn't inherited. Here the group may only read the
shelf, and Lan may write to it:

    mkdir -p s/Huế; chgrp readers s; chmod 750 s
    setfacl -m u:lan:rwx s
    shelf s label tỉnh Huế

**Right:** `readers` can only read the file, since the README says that it gets the group's read and
write permissions on the folder. Lan can use it.

**Got:** exit 0, no warning, and mode 660 for `readers`, with no list. So those who may only read
the shelf can overwrite everyone's labels, and Lan, who isn't one of them, can't read them.

### Bug 5. A chain of 5,000 names takes over a minute once its folders are nested

    seq -f s/n%g 0 4999 | xargs mkdir -p; seq -f s/n%g/a 0 4999 | xargs touch
    seq 0 4999 | awk 'BEGIN { printf "{\"names\": [" } END { print "]}" }
      { printf "%s{\"name\": \"n%d\", \"kind\": \"k\", \"within\": [\"n%d\"]}", $1 ? "," : "", $1, $1 + 1 }' \
      > s/.shelf-labels.json
    mv $(seq -f s/n%g 0 3499) s/n3500    # file them in a folder that they lie within
    time shelf s survey; time shelf s browse n3500

**Right:** 2 to 5 seconds, which the README gives for "a folder for each of 5,000 names in one
chain", and the ticket accepts. Before the `mv`, they took 2.4 and 3.1.

**Got:** 80 and 75 seconds, run side by side. With 2,500 folders moved into `n2500`, the survey took
62 by itself.

### Bug 6. No label can be saved on a disk that says `chmod` isn't implemented

That's how a FUSE disk with no permissions can answer.

    mkdir -p s/Huế
    strace -f -o /dev/null -e inject=fchmod:error=ENOSYS shelf s label tỉnh Huế

**Right:** it's saved. NOTES.md says, "On a disk that has no groups or permissions, labels are saved
all the same." It is saved with `EPERM` or `EOPNOTSUPP`, or if a labels file is already there.

**Got:** "the system reported an error", exit 2 and no labels file, each time that it's tried.

### More for the owner to decide

README.md or NOTES.md allows each of these, or says nothing. All exit with 0 and print no warning.

8. **Two districts with one name merge their provinces' guidance.** Bến Tre and Tiền Giang each have
   a `Châu Thành`. Once it's put `within` both, `find --for 'Bến Tre'` lists
   `Tiền Giang/Châu Thành/`, and adding `--for 'Châu Thành'` doesn't drop it. `browse` flags both
   folders, but `find` shows nothing. Such names are common, as is `Phường 1`.
9. **Saying that provinces lie within the country hides guidance from callers.** `--for 'Ba Đình'`
   lists `Hà Nội/Huế/Đất đai/`, as in the README. After `within 'Toàn quốc' 'Hà Nội' Huế` it doesn't,
   nor a `Hà Nội - Huế/` that's within both, though they're still under Hà Nội.
10. **A city and a province don't rule each other out.** After `label 'thành phố' 'Hà Nội'` and
    `label tỉnh 'Nghệ An'`, `find --for 'Nghệ An'` lists Hà Nội's guidance. Both labels are right in
    everyday speech, and the README doesn't say that the two need the same kind.
11. **Undoing a name without its accents reports success, and does nothing.** `detach 'Ba Dinh'`
    prints "detached" and `unlabel 'Ba Dinh'` prints "unlabelled", while `Ba Đình` keeps both.
12. **A subfolder is taken for a shelf of its own.** `shelf 'advice/Hà Nội' label …` starts a second
    labels file there, which searches of `advice` never read or mention.
13. **A first save under `sudo` locks out the owner of a private shelf.** In someone else's folder
    of mode 700, the labels file is root's, with mode 600. Later saves do keep a file's owner.
14. **Shelves that share labels by a hard link part at the next save.** The other shelf keeps the
    old labels, though the README says that a hard link is followed.
