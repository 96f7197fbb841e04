# bilingual

A file system in memory, as a Stet package, in which each file and folder has an English and a French name. Staff browse one drive in either language, and something that hasn't been translated goes by its other name.

Add it to your program with `stet add DIR dept/bilingual`, where DIR is this folder.

```stet
import dept/bilingual { Volume }

fn main() {
  var drive = Volume.new()
  drive.create_folders(:english, "/Reports/Summer", "/Rapports/Été")
  drive.create_file(:english, "/Reports/Summer/Fisheries.pdf")

  // This prints /Rapports/Été/Fisheries.pdf, since the file has no French name yet.
  Console.print(drive.translate(:english, "/Reports/Summer/Fisheries.pdf"))

  for path in drive.untranslated(:french) { drive.set_translation(:english, path, "Pêches.pdf") }
  for entry in drive.list(:french, "/Rapports/Été") { Console.print(entry.name(:french)) }

  // French readers would see two folders called Rapports, so this is refused.
  drive.create_folder(:english, "/Rapports") catch problem {
    Console.print(problem.message(:french))
  }
}
```

For a longer tour, run `stet build demo/main.stet -o tmp/demo && tmp/demo`.

## Calls

`language` is the one that a call's paths are written in. A call that's refused fails with a `Problem` (see problem.stet), which has a message in each language.

| Call | What it does |
|-|-|
| `create_file(language, path, translation)` | Creates an empty file. `translation` is its other name, and is optional. |
| `create_folder(language, path, translation)` | The same, for a folder. |
| `create_folders(language, path, translation)` | Creates each missing folder along a path. Here `translation` is a whole path. |
| `move(language, path, destination)` | Moves something into another folder, with both of its names. |
| `rename(language, path, new_name)` | Changes its name in `language`. |
| `set_translation(language, path, translation)` | Changes its name in the other language, or with `none` removes it. |
| `remove(language, path)` | Removes a file or an empty folder. |
| `read_file(language, path)`, `write_file(language, path, contents)` | Returns or replaces a file's bytes. |
| `lookup(language, path)` | Returns an `Entry` or none. An entry has `kind()`, `name(language)` and `has_name(language)`. |
| `list(language, path)` | Returns a folder's entries in alphabetical order. |
| `translate(language, path)` | Returns the path in the other language. It has to be spelled exactly, so that it can come back the same. |
| `spell(language, path)` | Returns a path that someone typed as the volume spells it, ready for `translate`. |
| `untranslated(missing)` | The report: the path of everything that has no name in `missing`, written in the other language. |

Names keep their spelling, but are matched without regard to case. Accents count, so "Côte" and "Coté" can share a folder. NOTES.md has the finer rules.

## Layout and speed

Each folder has one run of packed records (record.stet), and two sorted slot tables that point into it (slots.stet). Both languages take the same code through them.

These are nanoseconds for a call on a path of three names, from `stet build bench/main.stet -o tmp/bench && tmp/bench`.

| Entries in the folder | English lookup | French lookup | Translate | Create | Rename | Remove |
|-:|-:|-:|-:|-:|-:|-:|
| 100 | 150 | 180 | 290 | 900 | 1,200 | 390 |
| 10,000 | 180 | 210 | 320 | 860 | 1,100 | 450 |
| 1,000,000 | 720 | 840 | 1,050 | 1,900 | 3,400 | 1,800 |

The French paths there are longer and have about four accents each, which is what costs the extra 30 ns in the smaller folders. With the two sets of names swapped, English is the slower one in those.

## What's proved

- A change that's refused leaves the volume exactly as it was.
- A record that's just been packed shows each language the name that it was given, or else the other name.
- A folder refuses an entry exactly when searching for its English or its French name, counting a fallback, finds another entry. That the search finds whatever is there is only tested.
- No name that passes the check for new names has a slash.

## What's only tested

- Both views have the same files, no clash gets in, paths translate there and back, and the report is complete. A plain model checks these after each of thousands of random changes, and also predicts each refusal (tests/model.tests). `create_folders` has only examples.
- The slot tables agree with a Map, and the fast way to compare names agrees with the plain one.
- A folder of a million files and a tree 200,000 folders deep both work, and in that folder neither language's lookups take half as long again as the other's (test/large_volumes.stet).

Indexes and sums that the compiler can't prove safe are checked at run time.
