# Notes

## Open questions
- **Does someone with a single name keep their title?** SPEC.md says that they always get that name, so they get it and nothing else: Dr. Sukarno is "Sukarno" even in formal use, and even under a pattern that adds an honorific or asks for capitals.
- **Does a preferred name apply in formal and sorted use too?** It does, since showing a name that someone has dropped does more harm than being too familiar. For a legal name, leave `preferred` out.
- **May a sorted form turn a stated order around?** It may. The stated order picks the sorted patterns, and those for given-first names are usually "Lovelace, Ada".

## Rules that must always hold
1. If I have a single name, I get exactly that name, whatever the pattern.
2. If I've said which of my names comes first, that's how I'm addressed, whatever the locale's default.
3. If I have a preferred name, I'm greeted by it, and the given name that it replaces is never shown.
4. My name is spelled and capitalized as I wrote it, unless the pattern asks for a change.
5. A part that I don't have leaves no punctuation behind, and I'm never shown as a blank or a bare title.
6. Nobody in my group has the same short form as I do, unless we're both reported.
7. My short form only grows because someone else needed the shorter one too, and I'm only reported once it can't grow any more.
