# Notes

## Open questions
- **Does case tell two names apart?** The spec only speaks of accents. Here `HÀ NỘI`, `Hà Nội` and
  `hà nội ` are one label, since case and spaces at the ends are ignored.
- **Is only a second province flagged?** The program isn't told which kind means "province", so it
  flags a path with two labels of any one kind, such as two years.
- **What is a "subject"?** Here it's any label or set of labels, such as a topic, or a topic in one
  province.

## Rules that must always hold
1. What staff said about a name stands, whatever the folders suggest.
2. A name is one label whether its accents are composed or decomposed. Names with different accents
   are different labels until staff join them.
3. Narrowing finds every document whose path has all the chosen labels and no other document,
   in whatever order the labels were filed or chosen.
4. A path that names two provinces is flagged, and its documents are listed under both.
5. The advice files are never changed, moved or opened.
6. A saved label is never lost to a crash, or to a colleague who saves at the same time.
7. If part of the shelf can't be read, the program says so, and doesn't pass off the rest as the
   whole.
