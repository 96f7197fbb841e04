# Reviews

## 2027-01-07, at b051ef7

**No bug found.**

### What I tried
I called the package from a program of my own, which isn't committed.
- README.md's example, and the ticket's seven cases.
- 7.9 million random calls, of every kind, against a separate model in Python. They had odd and respelled names, names at and over the size limit, old paths and new ones. Every answer and refusal matched, with its path or name.
- The characters of Unicode 14, in names and new paths, and then a listing and a report of them all. The only difference from the model was that the private-use codes U+10FE80 to U+10FEFF are refused, which harms nobody.
- 262,144 names in one folder that differ only in their accents, and a million subfolders made in reverse order. Creating, finding, moving, following or removing them all took under 5 s each.
- 4.4 GB of the longest names in one folder, 20,000 renames of a folder with 200,000 subfolders, and a file replaced 200,000 times. None panicked or stalled.
- Translating existing paths, before and after new ones were accepted. It's as quick.

### For the owner to decide
These follow README.md and NOTES.md, but could hurt a user. The likeliest come first. The first four start from the folder "/Reports/Summer" ("/Rapports/Été"), its file "Fisheries.pdf" ("Pêches.pdf"), and the untranslated folder "/Reports/Drafts".

1. **Working through the report can break the French link in a notice.** "/Reports/Drafts/Plan" translates to "/Rapports/Drafts/Plan". Translate "Drafts" as "Brouillons", and then create the file. Following the French link is refused as `missing`, though it would work if the file had come first. The same happens if the document is created with its French name. The English link works either way.
2. **A link is lost if a document is saved by replacing it.** Create a temporary file, remove "Fisheries.pdf", and rename the new file to that. Following French "/Rapports/Été/Pêches.pdf" is refused as `removed`. If the old file is renamed to "Fisheries.bak" instead, the French link leads to the backup with no warning, while the English one leads to the new file. Only `write_file` keeps both links.
3. **Reusing a name for a moment ends its old link.** Rename "Drafts" to "Working", create another "Drafts" by mistake, and remove it. Following "/Reports/Drafts" is refused as `removed`, though the folder that was linked is still there.
4. **Some new paths are still refused as `missing`,** which the ticket doesn't provide for. This is the open question in NOTES.md. Translating English "/Reports/Summer/Pêches.pdf" tells a Save dialog that it doesn't exist, when the trouble is that its name is taken in French. A mended path can be refused in turn: "/reports/Été/Plan" is mended to "/Reports/Été/Plan", which is `missing`.
5. **Some names that look the same can share a folder,** and some are ordinary French: "n°" and "nº", "a…" and "a...", "a b" with one space and with two, and "a" and the Cyrillic "а". A name made only of U+1D159 or U+FFF9 is allowed too, though those usually show as nothing.
6. **A caller can make `follow` take seconds.** It took 7 s for a missing path of 1,001 names whose top folder had changed hands 200,000 times. A more usual history, of 10,000 folders called "/Current" in turn, took 2 ms.
7. **One usual way of typing French is slower.** With plain spaces for no-break ones, bench/equal_speed.stet's French lookups took 61% longer than its English ones here. README.md gives 135%. SPEC.md asks that they be equally quick.

## 2027-01-07, a second review, at 881bc05

**One bug found.** I saw no wrong answer, lost data or panic.

### Bug: a program that adds the package can't be released
**Input.** With Stet 20270105-b000e3838, and DIR as this folder:
1. Run `stet new app tool`, and in it `stet add DIR dept/bilingual`, as README.md says.
2. Empty its src/ and test/, and save README.md's example as src/main.stet.
3. Run `stet release`.

**The right answer** is a release in out/. SPEC.md asks for "a package that other programs import", and a release is how a Stet program is shipped.

**What it did.** After about two minutes it built nothing, and exited with 1:

    release: FAILED: 2 claims aren't proved (deps/dept.bilingual/bilingual.stet:728, deps/dept.bilingual/record.stet:325).

It fails the same way with `--thorough --fresh`, after `stet prove deps`, and with this project's proofs/found/ copied into the program. A program that only creates "/a" and translates it fails too, at bilingual.stet:765.

In the example's program, `stet build` and `stet prove deps` pass. So does `stet release --no-tests` in a clone of this project, for the package and for demo/main.stet. So it only shows from another project, and I didn't settle whether the package or the toolchain is at fault.

### What I tried
I looked where the first review didn't, from programs that add the package and aren't committed.
- 848,000 random calls against a new model in Python, on volumes that grow to thousands of folders, shrink and grow again. Their top folders were renamed over and over, their paths ran past 1,024 bytes, and they were copied and later restored. Names mixed French with Indigenous, Vietnamese, Korean, Greek and Hebrew words, and emoji. Every answer matched.
- The same calls in a development build, in JavaScript, in Wasm, and on Valgrind's processor. All matched. Node 22 crashed on the Wasm until it was given `--no-turbo-fast-api-calls`.
- Folders of 100,000 Vietnamese, Korean, Inuktitut or emoji names, and names with 2,000 accents on one letter. Translating all of a tree of 200,000 folders, wrapping a tree in a new folder 100,000 times, and 500,000 temporary files beside a folder of a million. Each took under 4 s.
- Filling a volume, emptying it and forgetting its old paths, 400 times. Memory stayed at 14 MB.

### For the owner to decide
These add to the seven above, and start from the same volume.

8. **Something can leave the report without being translated.** "/Reports/Minutes/May" translates to "/Rapports/Minutes/May". If a Save dialog passes both to `create_folders`, "Minutes" and "May" become French names, and are never reported. Nor is "Drafts", once someone browsing in French renames it to "Drafts 2027".
9. **A rename leaves a stale translation, with no warning.** Rename "Summer" to "Winter". French readers still see "Été", and the report doesn't list it.
10. **Two translators can spoil each other's reports.** Create the French-only folders "/Location" and "/Emplacement", each with an English file "Form", and translate the second file as "Fiche". The report of missing French lists "/Location/Form". Someone then gives the first folder the English name "Rental", and that line is refused as `missing`. If they also call the second "Location", translating that line silently replaces "Fiche", on the wrong file.
11. **A translation can change a file's extension.** "Fisheries.pdf" can be "Pêches.exe" in French, and "Budget.xlsx" just "Budget". A name can also be `..\..\x`, which matters to a caller that exports to Windows.
12. **Ordinary French is slower if the names were stored with their accents apart,** as some Mac software sends them. With bench/equal_speed.stet's plain words stored that way and typed in the usual way, French lookups took 77% to 80% longer than English ones. README.md's widest gap for those words is 37%.
13. **Some names list after Z.** "« Cap »", "Øresund" and "Łutselk’e" all come after "Zone", while "“Cap”" comes first.
14. **"Any spelling" in NOTES.md has two small exceptions.** With the invisible U+200E after "Reports", `create_folder` accepts "/Reports/X", but `create_folders` refuses it as `bad_name`. A name of 1,400 "é" isn't found with its accents apart, since that spelling is over 4,096 bytes.
