# Reviews

## 2027-01-08, of 71e7775

Tried on the built program: the README's examples; odd names (not UTF-8, blank, with line breaks);
4,800 random searches with and without accents; 1,400 made-up shelves with one two-province path;
labels files that were cut short, edited by hand or links; 80 saves at once through a link; saves
that were killed or met a failing disk; folders that fail to list; a folder renamed during a search;
and large shelves. Three bugs turned up. Saving from a second real account wasn't tried.

### Bug 1. A folder that's renamed during a search is left out, with no warning

    mkdir -p 's/Hà Nội/Đất đai' 's/Yên Bái/Đất đai'
    touch 's/Hà Nội/Đất đai/a' 's/Yên Bái/Đất đai/b'
    seq -f 's/Hà Nội/Hồ sơ %g' 50000 | xargs -d '\n' mkdir    # so that the search takes a moment
    (sleep 0.1; mv 's/Yên Bái' 's/YÊN BÁI') & shelf s find 'Đất đai'; echo $?

**Right:** both documents, or else "the answer is incomplete" and exit 3. `b` was on the shelf the
whole time, under the same labels, and rule 7 in NOTES.md says that a part is never passed off as the
whole. Volunteers tidy a shared shelf while staff search it.

**Got:** just `s/Hà Nội/Đất đai/a`, nothing on standard error, and exit 0, five times out of five.
With the same rename, `find 'Yên Bái'` said "no folder is named Yên Bái" and exited with 1.

### Bug 2. The survey takes minutes once staff have entered the country's communes

    seq -f 's/Hồ sơ %g' 180000 | xargs -d '\n' mkdir -p
    seq -f 'Xã %g' 3321 | xargs -d '\n' shelf s label xã
    time shelf s survey

**Right:** a few seconds. The README gives about 4 for a shelf of this size. It says that a caller's
name needs no folder, so staff would enter every commune, and it tells them to read the survey.

**Got:** 106 seconds. The survey took 2.5 before the `label`, and `browse` still does. With 34
provinces, each commune `within` one and 300 of them with folders, the survey took 2 minutes, and
11 seconds on a shelf of 20,000 folders. With 10,000 communes it took 6 minutes, on a busy machine.

### Bug 3. One more correct label makes a search take minutes

There's a folder for each day, with its forms and its cases, and one case runs on to the next day:

    seq 0 1999 | awk '{ print "s/Ngày " $1 "/Biểu mẫu"
      for (c = 0; c <= 30; c++) print "s/Ngày " $1 "/Vụ " 30 * $1 + c "/Đơn" }' |
      xargs -d '\n' mkdir -p
    touch 's/Ngày 7/Vụ 215/Đơn/a'
    shelf s label vụ 'Vụ 0'
    shelf s label loại Đơn 'Biểu mẫu'
    time shelf s find 'Vụ 215'

**Right:** a few seconds, as the README gives for more folders than these 128,000. With `Biểu mẫu`
unlabelled, it takes under 4.

**Got:** the right path, after 197 seconds. With 1,000 days it took 44.

### For the owner to decide

README.md or NOTES.md allows each of these, but each can mislead a caller. All exit with 0 and print
no warning, except where it says otherwise.

1. **One command typed without accents changes everyone's later searches.** Staff now search with
   the keyboard off, but saving takes names as they're typed. Should it warn of a look-alike?
   - After `within 'Ha Noi' 'Ba Đình'`, `find 'ha noi'` lists only Ba Đình's documents, and none
     from `Hà Nội/`, though no folder is called `Ha Noi`.
   - After `label tỉnh 'Ha Noi'`, `find --for 'ha noi'` leaves out all of `Hà Nội/`.
   - After `label tinh 'Can Tho'`, `browse --by tinh` puts every document under "(no tinh)".
2. **An empty folder `Hue` makes `find hue` print nothing,** though `Huế/` has documents. This is the
   open question in NOTES.md.
3. **`--for hue` can pick a name that's only a typo.** If `Huế/` is unplaced and someone labelled
   `Huệ`, which has no folder, the search is for Huệ. `browse` shows that in its title, but `find`
   doesn't.
4. **A province that's guessed to be a district is offered to other provinces' callers.** Take
   `Đất đai/Ba Đình/`, `Đất đai/Cần Thơ/` and `Huế/Đất đai/`, with all but `Cần Thơ` labelled. It's
   taken for a quận, so `find --for Huế` lists its guidance, and `--for 'Cần Thơ'` lists Huế's. That's
   the harm in rule 12. Should a search say when its answer rests on a guess?
5. **A province whose only folder is inside another's isn't flagged as a province.** With
   `Hà Nội/Huế/Đất đai/` beside `Hà Nội/Đất đai/`, and no other `Huế`, it's taken for a topic, and the
   flag reads `! chủ đề: Huế + Đất đai`.
6. **Guidance behind a link to a folder is never found.** If `Hà Nội` is such a link,
   `find 'Đất đai'` leaves out what's in it, and `find 'Hà Nội'` exits with 1.
7. **A zero-width space at the end of `Hà Nội` makes another label** that looks the same, and the
   survey doesn't list the two as spelled alike.
