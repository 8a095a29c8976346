# Notes

## Rules that must always hold
1. If I have a single name, I get exactly that name, whatever the pattern.
2. If I've said which of my names comes first, that's how I'm addressed, whatever the locale's default.
3. If I have a preferred name, I'm greeted by it, and the given name that it replaces is never shown. If it includes my family name, I'm still greeted exactly as I wrote it.
4. My name is spelled and capitalized as I wrote it, unless the pattern asks for a change.
5. A part that I don't have leaves no punctuation, piece of a tag or half of a pair of tags behind, and I'm never shown as a blank or a bare title. README.md's Limits has the exceptions, which are for slashes, dashes and a mark before a final word.
6. Nobody in my group has the same short form as I do, unless we're both reported.
7. My short form only grows because someone else needed the shorter one too, and I'm only reported once it can't grow any more.
8. In a Turkish locale, capitals alone never tell two people apart.
9. My particle and core, with the space between them, are exactly my family name as I wrote it. The core is never empty.
10. I'm never shown as a bare particle, even by splitting my preferred name. A part that's recorded on its own, such as the given name "Van", is a name.
11. Particles never change my single name, or take anything from my preferred name when I'm greeted.
12. If nobody has joined, left or changed, and we give back the short forms that we just got, we all get the same answers again.
13. If my earlier short form is still one of mine, I keep it, unless I'd be reported with it while it could still grow.
14. If I go by a family name, no formal or sorted pattern with `{given}` leaves it out.

## Other rules
- Whitespace around a part is trimmed. A part is absent if it has only punctuation, invisible characters, and ASCII symbols or ー in either width, since people type "." or "~" for a family name that they don't have. Any other symbol, such as "★", is a name.
- A repeated name isn't a placeholder, so one that's typed as both the given and the family name is shown twice.
- A title or a suffix isn't a name, and several words in one part are one name.
- A single name has no title: Dr. Sukarno is "Sukarno" even in formal use, and even under a pattern that adds an honorific or asks for capitals.
- A preferred name applies in formal and sorted use too. For a legal name, leave `preferred` out.
- A single name that's recorded as the family one stays beside another preferred name, as in "Karno Sukarno".
- A preferred name that's the same as the given name leaves the middle name in place. Otherwise one that's the same as a family name, or as all of them together, is shown once, as the family name.
- A preferred name is split where whole words at one end are the same as a family name. All the family names together are tried before one alone, then the end before the beginning, and then the longest name first. The middle name goes even if the rest is the given name.
- The rest of a split name counts as a particle even if it's also the recorded given name. Under `{title} {given}`, Mr. Van Nguyen is "Mr. Van", but he's "Van Nguyen" if he prefers that.
- One that's split is still the greeting as it was written, even against a stated order. The patterns put its pieces in that order everywhere else.
- A preferred name is left whole if the rest is a placeholder, or if all of it is the same as the given name, the given and middle names together, or one or all of the family names. So Mary Lee Lee may prefer "Mary Lee".
- For those rules, "the same" ignores case, the kind and number of spaces between words, and encoding, but not accents, and the preferred spelling wins: SUKARNO who prefers "Sukarno" is "Sukarno". If it respells all the family names together, they become one name.
- Wherever those rules match one family name or all of them, it also matches without its leading particle. It then has no particle, even if what's left begins with another entry. A name that matches as it stands is taken before another's core that reads the same. Leaving out the particle doesn't by itself make several family names one.
- When all the family names are matched together, only the first one's particle may be left out. So Ana with "Costa" and "da Silva", who prefers "Ana Costa Silva", matches just "Silva", and is "Ana Costa Costa Silva" in formal use.
- Someone with only the family name "al-Biruni" who prefers "Biruni" is "Biruni". It's their preferred name that changes the single name, and not the particle.
- A `:core` field doesn't spell out a preferred name, or a piece of one, that includes the particle, even beside a `:particle` field. A short step doesn't use the name through such a field either, unless it's shortened: the V of "de Vries" stands for that name.
- If no informal pattern spells out a preferred name, the informal form is that name alone. A formal or sorted pattern with no `{given}`, as in "Dr. King", is used as it is.
- Someone who has a family name twice, and goes by it, may be shown by either. If they go by all of their family names, a pattern has to show each, so "García" isn't enough for "García García".
- Short steps that don't use a preferred name are skipped, and if the first doesn't, the preferred name alone takes its place. One that's split always takes the first step's place, and a later step may spell out its family names in several fields, or in capitals.
- A pattern that spells out a name is passed over for someone who would get only initials from it. Someone whom no pattern can name gets all their names, with spaces between.
- A locale needs at least one pattern in each list, for both orders. A formal, informal or short pattern in the opposite order to its list is refused, as is one with no name field or with an unmatched bracket.
- A pattern's period isn't added after a part that ends with one, even as a separator. It's only a separator if it's all that's between two fields, so the one in `{given}.({middle})` stays with the given name.
- A word between two fields, such as "y" or "bin", goes with the field after it. It's left out too if no field before it is shown.
- A ' or a ’ in a pattern is an apostrophe, as in `d'{family}`, unless it starts a word or a field and another one closes it.
- A > pairs with the nearest free < inside the same brackets or quotes. A pair with no field in it is plain text, and so is one that's unpaired, which isn't refused. Tags are paired first.
- A tag's name begins with a letter, and its ASCII case is ignored. `<b/>` pairs with nothing. Of two pairs that cross, only the one that closes first is a pair. An unpaired tag is placed as a word is.
- A pair of tags with no field between them is never split. It's a separator if that's all it holds, as in `<b>,</b>`, and otherwise a word.
- A comma inside brackets, quotes or tags doesn't go with an absent part that's outside them, so `<b>{given} {family},</b> {suffix}` gives `<b>Ada King,</b>`.
- An attribute's value may have fields, as in `<a title="{family}">`. The tag and its closing one are then shown whole if any field in them or between them is, even if that leaves a value or the contents empty. A field anywhere else makes angle brackets and not a tag, as in `<aka {middle}>`.
- An entry that ends with a hyphen or an apostrophe may still have a space after it in a name, so "al- Sayed" has the core "Sayed".
- A particle is joined to its core as it was written if only spaces are left between them once absent fields are dropped. The pattern's own spacing stays if it has no space there, as in `{family:particle}{family:core}`, or if the particle has `:letter` or `:initials`.
- `:capital` gives Unicode's title case, so "ǆ" becomes "ǅ" and "ﬁ" becomes "Fi". It leaves a first character that has none, as in "'t Hooft".
- Initials keep their case, so "van Gogh" gives "v. G.". A part with no letter or digit has its first symbol as its initial, with no mark after it.
- Initials pass over a ª or º that follows a letter and a period, so "M.ª" gives "M.". Under `:lower`, an initial is "σ" and never "ς".
- In comparing and sorting, every kind of hyphen is the same, and so is every kind of apostrophe, including ´, ` and the ʻ and ʿ of Hawaiian and romanized Arabic.
- Look-alike letters and direction overrides aren't detected. "Sam" with a Cyrillic а, or "maS" after a right-to-left override, is distinct from "Sam".
- A short form never grows past the last step. If no step has `{middle}`, Siti Aminah and Siti Nur are both reported as "Siti".
- A short form that two people have needed is left by both, if they can. One who has no longer form keeps it, and isn't reported unless someone else ends there too.
- An earlier form is given up if it reads the same as another member's entry that counts, or as a last form that another member has come to. Its holder then grows from there like a newcomer, skipping whatever reads like a form that they've passed, unless it's their last. They still count as having needed the forms up to it.
- An earlier form that's exactly a member's last is never given up, even if an earlier step gives it too.
- A sorted form may turn a stated order around, as in "Lovelace, Ada".
- A title or a suffix may pick the sorted pattern, and the position follows the form that's shown. With `{title} {given} {family}` and `{family}, {given}`, "Sir Al Young" is under A and "Young, Al" is under Y.
- Beyond picking a pattern, titles, suffixes and `:particle` fields don't affect a sorted position, except that ties go by the exact sorted form, and then by the order given.
