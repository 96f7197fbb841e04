# bilingual

A file system in memory, as a Stet package, in which each file and folder has an English and a French name. Staff browse one drive in either language, and something that hasn't been translated goes by its other name.

Add it to your program with `stet add DIR dept/bilingual`, where DIR is this folder.

```stet
import dept/bilingual { Volume }

fn main() {
  var drive = Volume.new()
  drive.create_folders(:english, "/Reports/Summer", "/Rapports/Été")
  drive.create_file(:english, "/Reports/Summer/Fisheries.pdf")

  // This prints /Rapports/Été/Fisheries.pdf, since the file has no French name yet.
  Console.print(drive.translate(:english, "/Reports/Summer/Fisheries.pdf"))

  for path in drive.untranslated(:french) { drive.set_translation(:english, path, "Pêches.pdf") }
  for entry in drive.list(:french, "/Rapports/Été") { Console.print(entry.name(:french)) }

  // French readers would see two folders called Rapports, so this is refused.
  drive.create_folder(:english, "/Rapports") catch problem {
    Console.print(problem.message(:french))
  }
}
```

For a longer tour, run `stet build demo/main.stet -o tmp/demo && tmp/demo`.

## Calls

`language` is the one that a call's paths are written in. A call that's refused fails with a `Problem` (see problem.stet), which has a message in each language.

| Call | What it does |
|-|-|
| `create_file(language, path, translation)` | Creates an empty file. `translation` is its other name, and is optional. |
| `create_folder(language, path, translation)` | The same, for a folder. |
| `create_folders(language, path, translation)` | Creates each missing folder along a path. Here `translation` is a whole path. |
| `move(language, path, destination)` | Moves something into another folder, with both of its names. |
| `rename(language, path, new_name)` | Changes its name in `language`. |
| `set_translation(language, path, translation)` | Changes its name in the other language, or with `none` removes it. |
| `remove(language, path)` | Removes a file or an empty folder. |
| `read_file(language, path)`, `write_file(language, path, contents)` | Returns or replaces a file's bytes. |
| `lookup(language, path)` | Returns an `Entry` or none. An entry has `kind()`, `name(language)` and `has_name(language)`. |
| `list(language, path)` | Returns a folder's entries in alphabetical order. |
| `translate(language, path)` | Returns the path in the other language. It has to be spelled exactly, so that it can come back the same. |
| `spell(language, path)` | Returns a path that someone typed as the volume spells it, ready for `translate`. |
| `untranslated(missing)` | The report: the path of everything that has no name in `missing`, written in the other language. |

Names keep their spelling, but are matched without regard to case. Accents count, so "Côte" and "Coté" can share a folder. NOTES.md has the finer rules.

## Layout and speed

Each folder has two sorted slot tables (slots.stet) that point into the same packed records (record.stet). The tables order its listings and find the clashes of a new entry. Two shortcuts save a lookup from searching them: a hash index of names (group.stet), and one of folders' whole paths (known_paths.stet). Both languages take the same code through all of these.

These are nanoseconds for a call on a drive of 2,000,000 files in 100,000 folders, from `stet build bench/drive.stet -o tmp/drive && tmp/drive`. Each is the middle one of three runs, on a shared machine whose speed varies by a quarter or more. Most of the time goes in waiting for memory.

| English lookup | French lookup | Translate | Create a file | List | Move | Rename | Set a translation | Remove |
|-:|-:|-:|-:|-:|-:|-:|-:|-:|
| 720 | 730 | 800 | 1,260 | 1,450 | 4,400 | 3,900 | 4,100 | 1,850 |

A report on that drive takes about 0.12 s, and the drive takes about 350 MB.

These are for a path of three names, from bench/main.stet.

| Entries in the folder | English lookup | French lookup | Translate | Create | Rename | Remove |
|-:|-:|-:|-:|-:|-:|-:|
| 100 | 77 | 82 | 110 | 1,100 | 2,100 | 700 |
| 10,000 | 103 | 105 | 140 | 1,700 | 2,600 | 1,100 |
| 1,000,000 | 400 | 425 | 460 | 3,800 | 7,600 | 3,300 |

Some calls are slower:
- A path that isn't spelled as the volume spells it, or whose folder's path is over 1,024 bytes, is followed a name at a time, which takes several times as long.
- Moving, renaming or translating a folder costs a microsecond or two for each folder under it, at any depth. If that's done over and over, the volume puts the work off until later changes, and lookups in that tree are slower until then.
- A file's first write costs about as much as a rename.

## What's proved

- A change that's refused leaves the volume exactly as it was.
- A folder refuses a new or moved entry exactly when searching its tables for the entry's English or French name, counting a fallback, finds another. That the search finds whatever is there is only tested.
- No name that passes the check for new names is empty or has a slash.

## What's only tested

- Both views have the same files, no clash gets in, paths translate there and back, and the report is complete. A plain model checks these after each of thousands of random changes, and also predicts each refusal (tests/model.tests).
- Every call gives the same answer or refusal as a plain version with no shortcuts, on generated calls and on a large folder of real names (comparison.tests).
- A record shows each language the name that it was given, or else the other name.
- A new name or translation is refused as a clash exactly when the tables have it for another entry.
- The slot tables agree with a Map, and the hash index of names agrees with the tables. The fast ways to check, compare and hash names agree with the plain ones.
- A folder of a million files and a tree 200,000 folders deep both work, and in that folder neither language's lookups take half as long again as the other's (test/large_volumes.stet).

Indexes and sums that the compiler can't prove safe are checked at run time.
