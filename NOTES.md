# Notes

## Rules that must always hold
1. I see exactly the same files, in the same folders, whichever language I browse in.
2. No folder ever shows me two things whose names are the same, or differ only in the look-alike characters below, in either language, counting fallbacks. A change is refused as a clash only if it would cause that.
3. If I translate a path and translate it back, I get the path that I started with.
4. Translating a path gives me the thing's own path in the other language. If it isn't there yet, it has that path once I create it and any new folders above it with no translations.
5. Something that has no name in my language shows up under its other name, and the report lists it until it's translated. That includes the folders that I create from a new path and the answer that `translate` gave for it.
6. A change that's refused changes nothing, and moving or renaming never loses a file.
7. Setting a translation never replaces or removes something's only name.
8. Until old paths are forgotten, a path that I once saw leads me to whatever had it last, wherever that is now, or tells me that it was removed. It never leads to something that didn't have it.
9. However I type a French path, and whether its accents were stored joined or apart, finding it is about as quick as in English. README.md has the limits.
10. A program that adds the package can be released, whichever calls it uses, with no extra steps.

## Other rules

### Names
- Two names are the same if they differ only in how an accent was typed, in œ for oe or æ for ae, or in invisible characters.
- Wherever names are matched, checked or sorted, these look-alikes count as the plain character:
  - The hyphen U+2010 and the non-breaking hyphen U+2011 count as -.
  - The curly apostrophes ‘ and ’, and the modifier apostrophe U+02BC, count as '.
  - The curly double quotes “ and ” count as ".
  - Every kind of space, and the blank Braille cell U+2800, counts as a space.
- A name has at most 4,096 bytes. It can't be blank, "." or "..", start or end with a space, or have a slash, a control character or a mark that changes the direction of text.
- One thing's French name may be another's English name, as long as neither view shows it twice.
- Once something has a name in a language, its other name no longer finds it in that language.

### Paths
- A path is "/", or has one slash before each name and none at the end. "." and ".." lead nowhere.
- Folders can nest to any depth.
- Except in `create_folders`, a direction mark in the name of something that exists is just another spelling.
- A path's new names are those left over once it has been followed as far as it leads, in its own language and in any spelling. A name that something used to have is as new as any other.
- `translate` first refuses a path that goes on past a file or has a new name that isn't allowed, then one that's spelled differently, and last one whose first new name the folder already shows in the other language, in any spelling.

### Changes
- The root has no name, and can't be changed.
- A move never replaces anything, and moving something to where it is does nothing.
- `set_translation` is refused as `only_name` whenever the entry has no name of its own in the path's language, whatever translation is given. Bad paths, bad names and the root are refused before that.
- `create_folders` refuses a translation that disagrees with a folder that exists, even where that folder only shows a fallback.

### Listings and the report
- Their order ignores case, and uses accents only to break ties, as a Canadian French dictionary does. Digits, spaces and punctuation sort as characters, so "10" comes before "9", and "co-op" before "cool".
- They sort ø, ł, đ, ħ and ŧ as o, l, d, h and t with an accent that comes after every other, so "Bo", "Bô", "Bø" and "Bon" are four names in order. ǿ has that accent and then an acute, and other such letters, like ð and ƀ, come after z.
- The report lists an untranslated folder, but what's inside it only if that lacks a name too.

### Old paths
- Only `follow` sees old paths. They reserve no name, and cause no clash.
- Each language has its own old paths, which count fallback names, so a change in one language can leave some in both.
- A new folder with an old one's name hides only the very paths that it, or what's in it, has had since.
- What's created in the place of something that was removed is a different thing.
