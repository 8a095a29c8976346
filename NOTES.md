# Notes

## Rules that must always hold
1. If I have a single name, I get exactly that name, whatever the pattern.
2. If I've said which of my names comes first, that's how I'm addressed, whatever the locale's default.
3. If I have a preferred name, I'm greeted by it, and the given name that it replaces is never shown. If it includes my family name, I'm still greeted exactly as I wrote it.
4. My name is spelled and capitalized as I wrote it, unless the pattern asks for a change.
5. A part that I don't have leaves no punctuation, piece of a tag or half of a pair of tags behind, and I'm never shown as a blank or a bare title. README.md's Limits has the exceptions.
6. Nobody in my group has the same short form as I do, unless we're both reported.
7. My short form only grows because someone else needed the shorter one too, and I'm only reported once it can't grow any more.
8. In a Turkish locale, capitals alone never tell two people apart.
9. My particle and core, with the space between them, are exactly my family name as I wrote it. The core is never empty.
10. I'm never shown as a bare particle, even by splitting my preferred name. A part that's recorded on its own, such as the given name "Van", is a name.
11. Particles never change my single name, or take anything from my preferred name when I'm greeted.
12. If nobody has joined, left or changed, and we give back the short forms that we just got, we all get the same answers again.
13. If my earlier short form is still one of mine, I keep it, unless I'd be reported with it while it could still grow.
14. If I go by a family name, no formal or sorted pattern with `{given}` leaves it out.

## Other rules
These are the ones that neither SPEC.md nor README.md gives.

### Parts of a name
- A part is absent if it's a placeholder: it has only whitespace, punctuation, invisible characters, and ASCII symbols or ー in either width. Any other symbol, such as "★", is a name.
- A repeated name isn't a placeholder, so one that's typed as both the given and the family name is shown twice.
- A title or a suffix isn't a name, and several words in one part are one name. So Dr. Sukarno has a single name, and is "Sukarno" even in formal use.

### Preferred names
- A preferred name *matches* another if they read the same, with I, İ, ı and i as one letter. The preferred spelling wins, so SUKARNO who prefers "Sukarno" is "Sukarno". If it respells all the family names together, they become one name.
- One that matches the given name leaves the middle name in place. Otherwise one that matches a family name, or all of them together, is shown once, as the family name. Any other stays beside the family name, even if that was a single name, as in "Karno Sukarno".
- A split is between whole words. All the family names together are tried before one alone, then the end before the beginning, and then the longest name first. The middle name goes even if the rest is the given name. There's no split if the rest is a placeholder, or if the whole matches the given name, the given and middle names together, or one or all of the family names. So Mary Lee Lee may prefer "Mary Lee".
- A split name is the informal and first short form as it was written, even against a stated order. The patterns put its pieces in that order everywhere else.
- A family name also matches without its leading particle, and then has none, even if what's left begins with another entry. Maria da Silva is filed as "Silva, Mia" if she prefers "Mia Silva", and as "Silva, Mia da" if she prefers "Mia da Silva". Someone with only the name "al-Biruni" may prefer "Biruni". A name that matches as it stands is taken before another's core. This happens when a locale shows the name, so a `Name`'s own fields and `single()` never depend on particles.
- When all the family names are matched together, only the first one's particle may be left out, and that doesn't by itself make them one name. So Ana with "Costa" and "da Silva", who prefers "Ana Costa Silva", matches just "Silva", and is "Ana Costa Costa Silva" in formal use.
- If the rest of a split name is just a particle, the preferred name alone replaces a formal or sorted pattern that would show no other name or initial. That holds even if the rest is also the recorded given name. Under `{title} {given}`, Mr. Van Nguyen is "Mr. Van", but he's "Van Nguyen" if he prefers that.
- A formal or sorted pattern shows a family name that someone goes by even if it has just the core or an initial. If they have that name twice, either will do. If they go by all of their family names, it has to show each, so "García" isn't enough for "García García". A pattern with no `{given}` is used as it is, and may give "Sr. Ruiz" for Picasso.
- If no informal pattern spells out a preferred name, the informal form is that name alone.
- Short steps that don't use a preferred name are skipped, and if the first doesn't, the preferred name alone takes its place. For a split name, a later step has to spell out both pieces, which it may do in several fields, or in capitals.
- A `:core` field doesn't spell out a preferred name, or a piece of one, that includes the particle, even beside a `:particle` field. A short step doesn't use the name through such a field either, unless it's shortened: the V of "de Vries" stands for that name.

### Particles
- The particle is the longest entry that a family name begins with and that leaves a name. A space has to follow the entry, but it's optional after a hyphen or an apostrophe, so "al- Sayed" has the core "Sayed". An entry matches what reads the same, again with I, İ, ı and i as one letter.
- In a field with several family names, only the first one's particle counts.
- A `:core` field is a family name. A `:particle` field is like a suffix, in that it isn't a name and doesn't count for order.
- A particle is joined to its core as it was written if only spaces are left between them once absent fields are dropped. The pattern's own spacing stays if it has no space there, as in `{family:particle}{family:core}`, or if the particle has `:letter` or `:initials`.

### Patterns and modifiers
- A locale needs at least one pattern in each list, for both orders. A formal, informal or short pattern in the opposite order to its list is refused, as is any pattern with no name field or with an unmatched bracket.
- A pattern that spells out a name is passed over for someone who would get only initials from it. Someone whom no pattern can name gets all their names, with spaces between.
- A field can have one modifier of each kind. `:core` or `:particle` applies first, and only to a family field. `:letter` or `:initials` is next, and `:upper`, `:lower` or `:capital` is last. A family name's letter is its core's, unless the field has `:particle`.
- `:capital` gives Unicode's title case, so "ǆ" becomes "ǅ" and "ﬁ" becomes "Fi". It leaves a first character that has none, as in "'t Hooft".
- A part with no letter or digit has its first symbol as its initial, with no mark after it. Initials pass over a ª or º that follows a letter and a period, so "M.ª" gives "M.". Under `:lower`, an initial is "σ" and never "ς".

### Punctuation and tags
- The Burmese "၊", and every punctuation mark that Unicode names a comma or a semicolon, acts as "," does.
- A period that's all that's between two fields is a separator like a hyphen, unless it follows `:letter` or `:initials`. So `{given}.{middle}.{family}` gives "Ada.King", but the period in `{given}.({middle})` stays with the given name. A pattern's period is never added after a part that ends with one.
- A word between two fields, such as "y" or "bin", goes with the field after it. It's left out too if no field before it is shown.
- A ' or a ’ in a pattern is an apostrophe, as in `d'{family}`, unless it starts a word or a field and another one closes it.
- A tag's name begins with a letter, and its ASCII case is ignored. A closing tag pairs with the nearest free opening one of its name, inside the same brackets or quotes, and of two pairs that cross, only the one that closes first is a pair. `<b/>` pairs with nothing. An unpaired tag, or a pair with no field, is shown whole or not at all. It's placed as a word is, unless it holds just a separator, as in `<b>,</b>`, and then it's a separator.
- An opening tag may have attributes, and their values may have fields, as in `<a title="{family}">`. The tag and its closing one are then shown whole if any field in them or between them is, even if that leaves a value or the contents empty. A field anywhere else makes angle brackets and not a tag, as in `<aka {middle}>`.
- Once tags are paired, a > pairs with the nearest free < inside the same brackets, quotes or tags. They're brackets if a field is between them. Any other < or > is plain text, and isn't refused.

### Short forms
- In comparing and sorting, the apostrophes include ´, ` and the ʻ and ʿ of Hawaiian and romanized Arabic.
- With Turkish capitals, I, İ, ı and i are one letter, so "IŞIK" reads the same as "Işık", "MIKE" as "Mike", and "Sıla" as "Sila".
- Look-alike letters and direction overrides aren't detected. "Sam" with a Cyrillic а, or "maS" after a right-to-left override, is distinct from "Sam".
- A short form that two people have needed is left by both, if they can. One who has no longer form keeps it, and isn't reported unless someone else ends there too. So if no step has `{middle}`, Siti Aminah and Siti Nur are both reported as "Siti".
- A member whose earlier entry is empty, is missing or doesn't count is a newcomer. Extra entries are ignored.
- A member keeps their earlier form even if a shorter one is now free. They count as having needed it and their forms before it, going by the first step that gives it. So beside a "Sam S.", Sam Green is "Sam G." and not "Sam".
- An earlier form is given up if it reads the same as another member's entry that counts, or as a last form that another member has come to. Its holder then grows from there like a newcomer, skipping whatever reads like a form that they've passed, unless it's their last. They still count as having needed the forms up to it. One that's exactly a member's last is never given up, even if an earlier step gives it too.

### Sorting
- A sorted form may turn a stated order around, as in "Lovelace, Ada".
- The sort parts are the names that the sorted form shows, as it shows them, and family fields in a row make one. A preferred name that replaces the pattern is the only part.
- Titles, suffixes and `:particle` fields aren't sort parts, so they only break ties, through the sorted form. But they may pick the pattern. With `{title} {given} {family}` and `{family}, {given}`, "Sir Al Young" is under A and "Young, Al" is under Y.
