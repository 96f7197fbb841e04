# Reviews

## 2027-01-07, at b051ef7

**No bug found.**

### What I tried
I called the package from a program of my own, which isn't committed.
- README.md's example, and the ticket's seven cases.
- 7.9 million random calls, of every kind, against a separate model in Python. They had odd and respelled names, names at and over the size limit, old paths and new ones. Every answer and refusal matched, with its path or name.
- The characters of Unicode 14, in names and new paths, and then a listing and a report of them all. The only difference from the model was that the private-use codes U+10FE80 to U+10FEFF are refused, which harms nobody.
- 262,144 names in one folder that differ only in their accents, and a million subfolders made in reverse order. Creating, finding, moving, following or removing them all took under 5 s each.
- 4.4 GB of the longest names in one folder, 20,000 renames of a folder with 200,000 subfolders, and a file replaced 200,000 times. None panicked or stalled.
- Translating existing paths, before and after new ones were accepted. It's as quick.

### For the owner to decide
These follow README.md and NOTES.md, but could hurt a user. The likeliest come first. The first four start from the folder "/Reports/Summer" ("/Rapports/Été"), its file "Fisheries.pdf" ("Pêches.pdf"), and the untranslated folder "/Reports/Drafts".

1. **Working through the report can break the French link in a notice.** "/Reports/Drafts/Plan" translates to "/Rapports/Drafts/Plan". Translate "Drafts" as "Brouillons", and then create the file. Following the French link is refused as `missing`, though it would work if the file had come first. The same happens if the document is created with its French name. The English link works either way.
2. **A link is lost if a document is saved by replacing it.** Create a temporary file, remove "Fisheries.pdf", and rename the new file to that. Following French "/Rapports/Été/Pêches.pdf" is refused as `removed`. If the old file is renamed to "Fisheries.bak" instead, the French link leads to the backup with no warning, while the English one leads to the new file. Only `write_file` keeps both links.
3. **Reusing a name for a moment ends its old link.** Rename "Drafts" to "Working", create another "Drafts" by mistake, and remove it. Following "/Reports/Drafts" is refused as `removed`, though the folder that was linked is still there.
4. **Some new paths are still refused as `missing`,** which the ticket doesn't provide for. This is the open question in NOTES.md. Translating English "/Reports/Summer/Pêches.pdf" tells a Save dialog that it doesn't exist, when the trouble is that its name is taken in French. A mended path can be refused in turn: "/reports/Été/Plan" is mended to "/Reports/Été/Plan", which is `missing`.
5. **Some names that look the same can share a folder,** and some are ordinary French: "n°" and "nº", "a…" and "a...", "a b" with one space and with two, and "a" and the Cyrillic "а". A name made only of U+1D159 or U+FFF9 is allowed too, though those usually show as nothing.
6. **A caller can make `follow` take seconds.** It took 7 s for a missing path of 1,001 names whose top folder had changed hands 200,000 times. A more usual history, of 10,000 folders called "/Current" in turn, took 2 ms.
7. **One usual way of typing French is slower.** With plain spaces for no-break ones, bench/equal_speed.stet's French lookups took 61% longer than its English ones here. README.md gives 135%. SPEC.md asks that they be equally quick.
