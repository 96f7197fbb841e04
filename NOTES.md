# Notes

## Rules that must always hold
1. I see exactly the same files, in the same folders, whichever language I browse in.
2. No folder ever shows me two things with the same name, in either language, even where one of the names is a fallback. A change is refused as a clash only if it would cause that.
3. If I translate a path and translate it back, I get the path that I started with.
4. Something that has no name in my language shows up under its other name, and the report lists it until it's translated.
5. A change that's refused changes nothing, and moving or renaming never loses a file.
6. However I type a French path, and whether its accents were stored joined or apart, finding it is about as quick as in English. README.md has the limits.
7. Setting a translation never replaces or removes something's only name.
8. No folder shows me two names that differ only in the look-alike characters below, in either language, counting fallbacks.
9. A path that I once saw leads me to whatever had it last, wherever that is now, or tells me that it was removed, until old paths are forgotten.
10. Following never sends me to something that didn't have that path.
11. If I translate the path of something that isn't there yet, and go on to create it and any new folders above it with no translations, it has the path that I was given.
12. Translating the path of something that exists is no slower because new paths are accepted, and gives that thing's own path.
13. A program that adds the package can be released, whichever calls it uses, with no extra steps.
14. If I translate a new path and create its folders with that answer, the report lists them.

## Other rules
- Case doesn't count in a name, and accents do. Two names are also the same if they differ only in how an accent was typed, in œ for oe or æ for ae, or in invisible characters.
- Wherever names are matched, checked or sorted, these look-alikes count as the plain character, though a name keeps its spelling:
  - The hyphen U+2010 and the non-breaking hyphen U+2011 count as -.
  - The curly apostrophes ‘ and ’, and the modifier apostrophe U+02BC, count as '.
  - The curly double quotes “ and ” count as ".
  - Every kind of space, and the blank Braille cell U+2800, counts as a space.
- A name can't be blank, "." or "..", start or end with a space, or have a slash, a control character or a mark that changes the direction of text.
- A name has at most 4,096 bytes.
- A path is "/", or has one slash before each name and none at the end. "." and ".." lead nowhere.
- Folders can nest to any depth.
- `translate` refuses a path whose existing part isn't spelled as the volume spells it. The refusal has the whole path mended, with any new names as they were typed. `spell` only mends a path that exists. Every other call accepts any spelling.
- "Any spelling", here and in README.md, has two exceptions. A name that's spelled in over 4,096 bytes matches nothing. And `create_folders` refuses a direction mark anywhere in either path as `bad_name`, though other calls ignore one in the name of something that exists.
- A path's new names are those left over once it has been followed as far as it leads, in its own language and in any spelling. A name that something used to have is as new as any other.
- `translate` refuses a path as `missing` if it goes on past a file, or has a new name that isn't allowed. Those come before a refusal for spelling.
- After spelling, it also refuses a path as `missing` if the folder already shows its first new name in the other language, in any spelling.
- Translating creates, reserves and remembers nothing, so an answer for a new path holds only until the volume changes.
- Listings ignore case, and use accents only to break ties, as a Canadian French dictionary does. Digits, spaces and punctuation sort as characters, so "10" comes before "9", and "co-op" before "cool".
- Listings and the report sort ø, ł, đ, ħ and ŧ as o, l, d, h and t with an accent that comes after every other, so "Bø" is between "Bô" and "Bon". It's still a different name from "Bo". ǿ has that accent and then an acute, and other such letters, like ð and ƀ, come after z.
- One thing's French name may be another's English name, as long as neither view shows it twice.
- Once something has a name in a language, its other name no longer finds it in that language.
- A name that's the same in both languages counts as translated only if it's been given in both, by creating one file or folder or by setting it afterwards.
- If every new name is exactly the same in both of its paths, byte for byte, `create_folders` gives the new folders no translation. If any differs, they're all translated. It's refused in the same cases either way.
- Renaming something that shows a fallback gives it a name in that language, and leaves the other alone.
- `set_translation` is refused as `only_name` whenever the entry has no name of its own in the path's language, whatever translation is given. Bad paths, bad names and the root are refused before that, and a clash after it.
- The root has no name, and can't be changed.
- A move never replaces anything. Moving a folder into itself is refused, and moving something to where it is does nothing.
- `create_folders` never renames a folder that exists. It refuses a translation that disagrees with one, even where that folder only shows a fallback.
- The report lists an untranslated folder, but what's inside it only if that lacks a name too.
- Only `follow` sees old paths. They reserve no name, and cause no clash.
- Each language has its own old paths, and a change in one can leave some in both. They count fallback names, and are matched in any spelling.
- Something only had a path if it had all of it at one moment. A new folder with an old one's name hides only the very paths that it, or what's in it, has had since.
- If the last thing to have a path was removed, `follow` refuses it as `removed`, and never tries an earlier holder. What's created in its place is a different thing.
- Following takes time in proportion to a path's length, where no name along it has changed hands. A name that's given up and later taken back, even by the same folder, has changed hands.
- Writing to a file doesn't make it a different thing.
- Old paths are only ever forgotten by `forget_old_paths`, for the whole volume and both languages. Removals are forgotten with them.
- The volume stays in memory, and there's no way to save one.
- Each folder keeps its two sorted slot tables. A lookup may ask a hash index first.
