# Notes

## Open questions
- **Does the volume have to outlive the program?** SPEC.md calls it simulated, so it's kept in memory, and there's no way to save one.
- **When are two names the same?** SPEC.md doesn't say. Two names clash if staff would take one for the other, so case doesn't count, but accents do.
- **What does a loosely typed path translate to?** "/reports" finds "/Reports", but a translation of it would come back as "/Reports", which isn't the original. So translating, alone among the calls, refuses a path that isn't spelled as the volume spells it.

## Rules that must always hold
1. I see exactly the same files, in the same folders, whichever language I browse in.
2. No folder ever shows me two things with the same name, in either language, even where one of the names is a fallback. A change is refused as a clash only if it would cause that.
3. If I translate a path and translate it back, I get the path that I started with.
4. Something that has no name in my language shows up under its other name, and the report lists it until it's translated.
5. A change that's refused changes nothing, and moving or renaming never loses a file.
6. Looking something up is as quick in French as it is in English.
