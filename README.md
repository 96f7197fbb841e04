# bilingual

This Stet package is a file system in which each file and folder has an English and a French name. It lets staff browse one shared drive in either language. Something that hasn't been translated goes by its other name, a report lists what still needs translating, and old links can be followed after things are moved or renamed. A volume stays in memory, and there's no way to save one.

## Getting started

Add the package to your program with `stet add DIR dept/bilingual`, where DIR is this folder. Your program then builds and releases as any other does. This one sets up a drive, translates it and follows a link.

```stet
import dept/bilingual { Volume }

fn main() {
  var drive = Volume.new()
  drive.create_folders(:english, "/Reports/Summer", "/Rapports/Été")
  drive.create_file(:english, "/Reports/Summer/Fisheries.pdf")

  // The file has no French name yet, so French readers see its English one.
  Console.print(drive.translate(:english, "/Reports/Summer/Fisheries.pdf"))

  // A path needn't exist yet, and translating it creates nothing.
  Console.print(drive.translate(:english, "/Reports/Summer/2028/Plan"))

  // The report has just that file, so this translates it.
  for path in drive.untranslated(:french) { drive.set_translation(:english, path, "Pêches.pdf") }
  for entry in drive.list(:french, "/Rapports/Été") { Console.print(entry.name(:french)) }

  // That changed its French path, but the old one can still be followed.
  Console.print(drive.follow(:french, "/Rapports/Été/Fisheries.pdf"))

  // French readers would see two folders called Rapports, so this is refused.
  drive.create_folder(:english, "/Rapports") catch problem {
    Console.print(problem.message(:french))
  }
}
```

Save it as src/main.stet, and `stet run` prints these lines.

```text
/Rapports/Été/Fisheries.pdf
/Rapports/Été/2028/Plan
Pêches.pdf
/Rapports/Été/Pêches.pdf
le nom « Rapports » est déjà pris en français
```

For a longer tour, run `stet build demo/main.stet -o tmp/demo && tmp/demo` in this folder.

## Calls

`language` is the one that a call's paths are written in. A call that's refused fails with a `Problem` (see problem.stet), which has a message in each language.

| Call | What it does |
|-|-|
| `create_file(language, path, translation)` | Creates an empty file. `translation` is its other name, and is optional. |
| `create_folder(language, path, translation)` | Creates a folder in the same way. |
| `create_folders(language, path, translation)` | Creates each missing folder along a path. Here `translation` is a whole path. |
| `move(language, path, destination)` | Moves something into another folder, with both of its names. |
| `rename(language, path, new_name)` | Changes its name in `language`. |
| `set_translation(language, path, translation)` | Changes its name in the other language, or with `none` removes it. It's refused if that's its only name. |
| `remove(language, path)` | Removes a file or an empty folder. |
| `read_file(language, path)`, `write_file(language, path, contents)` | Returns or replaces a file's bytes. |
| `lookup(language, path)` | Returns an `Entry` or none. An entry has `kind()`, `name(language)` and `has_name(language)`. |
| `list(language, path)` | Returns a folder's entries in alphabetical order. |
| `translate(language, path)` | Returns the path in the other language. Its last names needn't exist yet. The part that does has to be spelled exactly, so that it can come back the same. |
| `spell(language, path)` | Returns a path that someone typed as the volume spells it, ready for `translate`. It has to exist. |
| `follow(language, path)` | Returns today's path of whatever had this one last, through any moves, renames and translations. It's refused as `removed` if that thing is gone, and as `missing` if nothing had the path. |
| `forget_old_paths()` | Frees all that `follow` remembers, in both languages, including removals. Until it's called, that grows with each move, rename, translation and removal. |
| `untranslated(missing)` | Returns the report, which has the path of everything that has no name in `missing`, written in the other language. |

Names keep their spelling, but are matched without regard to case. Accents count, so "Côte" and "Coté" can share a folder. A word processor's hyphens, apostrophes, curly quotes and spaces count as the plain ones. Every call but `translate` accepts any such spelling, apart from the last two cases under Limits. NOTES.md has the finer rules.

`translate` follows a path as far as it leads, and keeps the new names that are left over as they were typed. It reserves and remembers nothing, so its answer only holds until the volume changes, and **`lookup` is the way to learn whether something exists.** On the example's drive, it refuses these English paths:
- /reports/SUMMER/new PLAN is `spelled_differently`, and the refusal has /Reports/Summer/new PLAN to try instead.
- /Reports/Summer/Fisheries.pdf/Annex is `missing`, since it goes on past a file. So is /Reports/../Plan, since ".." isn't allowed as a name.
- /Rapports/Plan is `missing` too. French readers already see a "Rapports" there, so creating it would clash.

If every new name is byte for byte the same in both of its paths, as in an answer from `translate`, `create_folders` leaves the new folders untranslated. If any differs, they're all translated. Where a name really is the same in both languages, give it in both to `create_file` or `create_folder`, or set it afterward.

## What's proved

The proofs are about calls that return. They don't rule out a panic, and they say nothing about speed or about the report.

These hold for every volume, after any calls:
- A change that's refused leaves the volume exactly as it was.
- An entry is stored so that each language shows the name that it was given, or else the other name.
- Only `write_file` and `remove` touch the contents that are stored.
- An empty name, or one with a slash, is never allowed.

**The rest rely on two things that are only tested:**
- **The rules for names.** Which names are allowed, which count as the same, and their order are all taken from spelling.stet as it's written. If it refused a good name or missed a look-alike, the proofs wouldn't notice.
- **The fast code for names.** The proofs suppose that it agrees with the plain code for matching and ordering names, and that the plain code never panics (`shortcuts_hold`, and for old paths also `fast_keys_hold`). If that were false for even one name, they would say nothing.

On those terms, the rules of SPEC.md are proved (proved.stet):
- Whatever one view has, the other has at the translated path. A folder lists the same things in both, and a file holds the same bytes.
- No folder shows a name twice in either language, counting fallbacks, and whatever is listed can be looked up by the name that's shown.
- A path that translates comes back as the original, whether or not it exists, if the volume hasn't changed in between.

So are these rules for finding and translating (bilingual.stet and proved.stet):
- `lookup`, `list`, `spell` and `read_file` give the answer that following the path a name at a time would, whatever shortcut they take. A listing is complete and in order.
- `translate` turns the exact path of anything on the volume into its other path.
- It also accepts a folder's exact path followed by new names, and keeps those as they were typed. Each has to be allowed, and the folder mustn't show the first in either language. It refuses every other path.
- If a path translates, you can create what's missing along it with `create_folder` and `create_file`, and the thing has the path that you were given. That's with no translations, and no other change in between.

These are proved about changes and old paths (bilingual.stet and proved.stet):
- `create_file`, `create_folder`, `move`, `rename` and `set_translation` are refused as a clash only if another entry in that folder shows the same name in the same language.
- If there's no clash they succeed, as long as the names are allowed and the paths lead to what the call needs. The exceptions are a change to the root, a move into itself, and `set_translation` on something that has no name of its own in the path's language. Those are refused before a clash is.
- Whatever has only one name still has it after `set_translation`, in the same language.
- When one of those calls succeeds, or `remove` does, it changes just the one entry. Everything outside that entry keeps both of its paths, and a move or a rename loses no file in either language.
- `remove` refuses a folder other than the root exactly when it isn't empty, and frees a file's contents. `write_file` gives a file the new contents. Neither changes what another file holds.
- `create_folders` loses and renames nothing, and adds only folders. That it makes the right ones, and when it refuses, is only tested.
- `follow` gives today's path of the last thing that had a path, meaning that the whole path led to it at one moment, in that language and in any spelling, since old paths were last forgotten. If that thing is gone, the path is refused as removed, even if an earlier holder still exists. A path that nothing has had is refused as missing, and a badly formed one as a bad path.
- Only `forget_old_paths` forgets a path. It leaves just today's paths, and changes no file or folder.

## What's only tested

- Names are allowed, matched and ordered as NOTES.md says (spelling.tests, tests/look_alikes.tests and tests/order.tests).
- The fast code for names agrees with the plain code, for every character of Unicode and 300,000 mixes of them (test/all_of_unicode.stet).
- The report is complete after each of thousands of random changes. Folders that `create_folders` makes for a new path have the translation that was given, and go on the report if that was the answer from `translate` (tests/model.tests).
- Every call gives the same answer or refusal, with the same path or name in it, as a plain version with no shortcuts (comparison.tests and resolving.tests). That version and the model in tests/model.tests also check `follow`, without supposing anything about the fast code.
- Paths that were put off are learned again, a kept path is found in each usual spelling (resolving.tests), and forgetting leaves nothing stored (history.tests).
- A folder of a million files and a tree 200,000 folders deep both work, and very long paths and many renames stay quick (test/large_volumes.stet and test/following_speed.stet).
- French is as quick as English, within the limits below (test/equal_speed.sh). The other costs are only measured by hand.
- A program that adds the package releases, and the example prints what's shown (test/release.sh). One with claims of its own has to prove the package's again, which takes about a minute (slow/release_with_claims.sh).
- Each of the limits below holds, and what it says to do instead works (tests/limits.tests and tests/look_alikes.tests).

`stet prove --thorough` checks the proofs, and `stet test --thorough --scripts` runs every test outside slow/.

## Limits

- A link to something that doesn't exist yet can break if a name along it changes before it's created, so create the thing first, even as an empty file, and then send the link.
- Saving a document by replacing it leaves its translation and its links with the old file, so save it with `write_file`, which keeps both.
- Briefly reusing a name ends its old link, which then goes with the newcomer even if that's removed, so check a name with `follow` before you reuse it, or mend the link by giving the old holder that path again for a moment.
- Renaming leaves the other name as it was, so call `set_translation` too, with a new translation or with `none` to put the thing back on the report.
- Renaming a fallback gives it a name in that language and takes it off the report, so to keep it there, rename it in the language that its name is in.
- A report's paths go stale when others change the volume, and may then lead to something else, so get a fresh report just before you use one of them.
- Names aren't checked for matching extensions or for what Windows allows, so "Fisheries.pdf" can be "Pêches.exe" or "CON", and a program that exports files has to check them itself.
- Not every look-alike is caught. Dashes, « », doubled spaces and other alphabets' letters stay distinct, so "co-op" and "co–op" can share a folder, and so can "a" and the Cyrillic "а".
- A name that's spelled in over 4,096 bytes is never found, even if it's stored in fewer, so use the spelling that `list` gives.
- `create_folders` refuses a direction mark such as U+200E as `bad_name`, even in the name of a folder that exists, so first pass the part that exists through `spell`.

### French's extra time

Both languages take the same code. With the same words in both, their lookups differ by up to 3%, and the test allows 8%. Real French names are longer and have more to respell, so this is how much longer their lookups take, on a drive of 420,000 files and folders (bench/equal_speed.stet). In the punctuated set, 3 of the 16 French words have no-break spaces, as "Rapport : bilan" does.

| The path is | Plain words | Punctuated words | The test allows |
|-|-:|-:|-:|
| Spelled exactly | 4% | 6% | 15% |
| Missing its file | 8% | 16% | 25% |
| In lower case | 8% | 13% | 30% |
| Typed with ' for ’ and oe for œ | 11% | 13% | 30% |
| Written with each accent apart from its letter | 37% | 40% | 50% |
| Typed with plain spaces for no-break ones | 5% | 135% | 165% |
| In a random mix of cases and spellings | 23% | 42% | 60% |

Some Mac software sends each accent apart from its letter. This is for a drive whose names were stored that way, and are looked up with their accents joined.

| The path is | Plain words | Punctuated words | The test allows |
|-|-:|-:|-:|
| Otherwise spelled exactly | 23% | 23% | 50% |
| Missing its file | 17% | 21% | 50% |
| Typed with ' for ’ and oe for œ | 15% | 17% | 50% |

The gap is widest with plain spaces, since the French path then has to be respelled while its English twin is exact. In one folder of a million files, neither language's exact lookups may take a quarter longer than the other's.

### Calls that are slower

- A path whose folders are in none of the kept styles (see below), such as one in lower case, takes a little over twice as long as an exact one.
- A path is followed a name at a time, which takes several times as long, if its folder's path is over 1,024 bytes, or is respelled in a rarer way, such as by an invisible character or the case of another alphabet. So is a respelled path whose folder doesn't exist, and one that's among more than 15 whose folders differ only in a, e, o, spaces, punctuation or characters outside ASCII.
- Translating a path that doesn't exist yet follows it a name at a time too, and takes about five times as long as for one that does.
- Moving, renaming or translating a folder costs about four microseconds for each folder under it, at any depth, and about 8 ns for each file that shares a folder with one of those. If that's done over and over, the volume puts the work off until later changes. Until then, lookups are slower in that tree, and in any folder that's made, moved or renamed meanwhile.
- The report holds whole paths, so its size grows with the square of a tree's depth. A chain of 20,000 untranslated folders with one-letter names gives 400 MB.
- A file's first write costs nearly as much as a rename.
- Following takes time in proportion to a path's length, so 100,000 names take about 25 ms. It slows down when those names have changed hands since the path was last good, since it walks the rest of the path again for each time. That includes a folder that gave up a name and took it back. If 10,000 folders have been "/Current" in turn, a link into the first takes 3 ms, and so does a path that none of them had. Depth multiplies that: a path of 1,000 names whose top folder was replaced 200,000 times took 12 s. Changes elsewhere don't count, nor do the other names that a folder has had, and `forget_old_paths` starts afresh.

## Speed and memory

These are nanoseconds for a call on a drive of 2,000,000 files in 100,000 folders, from `stet build bench/drive.stet -o tmp/drive && tmp/drive`. Each is the middle one of five runs, on a shared machine whose speed varies by a quarter or more. Most of the time goes in waiting for memory.

| English lookup | French lookup | Translate | Create a file | List | Move | Rename | Set a translation | Remove |
|-:|-:|-:|-:|-:|-:|-:|-:|-:|
| 640 | 730 | 950 | 940 | 1,700 | 6,300 | 5,800 | 5,800 | 2,600 |

Creating a folder there takes about 6,100 ns, over half of it for its path's other spellings. A report takes about 0.1 s. The drive takes about 465 MB, of which 85 MB is for those spellings.

Old paths take 28 MB of that before anything changes. Each move, rename, translation or removal then keeps about 260 bytes, whether it's to a file or to a folder of any size. After 400,000 of those, following an old path takes about 4,800 ns, and forgetting them all about 20 ms. The allocator keeps some of what's freed for reuse.

These are nanoseconds for a path of three names, from bench/one_folder.stet.

| Entries in the folder | English lookup | French lookup | Translate | Create | Remove a translation | Remove |
|-:|-:|-:|-:|-:|-:|-:|
| 100 | 61 | 64 | 74 | 1,200 | 2,100 | 710 |
| 10,000 | 73 | 74 | 105 | 1,200 | 2,200 | 900 |
| 1,000,000 | 380 | 405 | 460 | 4,200 | 7,700 | 3,900 |

## How the code is laid out

- bilingual.stet has the public calls and their claims. Its parts resolving.stet, translating.stet and changes.stet do their work, while path_form.stet checks a path's form and report.stet builds the report.
- folders.stet keeps the tree. Each folder has two sorted slot tables (slots.stet) that point into the same packed records (record.stet). The tables order its listings and find clashes, and a lookup asks a hash index first (group.stet).
- known_paths.stet keeps folders' whole paths as a shortcut, and path_learning.stet renews them after a change. A path is kept in several styles: as it's spelled, with each accent apart from its letter, and with ' and oe. If it was stored with an accent apart, it's also kept with its accents joined, both with and without ' and oe. Any other usual spelling finds it by a hash that they all share (loose_hash.stet).
- history.stet stores no old path. It notes when a name in a folder stopped standing for something, so that `follow` can walk a path as the volume was at an earlier moment.
- spelling.stet has the rules for names. tree.stet describes a volume as the claims see it, and proofs/ has the lemmas.
