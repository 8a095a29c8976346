# Reviews

## 2027-01-07, at a92ad64
I tried about 50 patterns against people with parts missing, preferred names that overlap family names and particles, sorting and initials in several scripts, and members who join, leave or share an earlier form. README.md's examples, run from another package, print what they say. Groups of a million, and names of 200,000 words, accents or spaces, caused no panic and no runaway time.

### Bugs, worst first
Each pattern here is the only given-first formal one in README.md's Dutch locale, and the call is `format(name, :formal)`.

**1. An absent part leaves pieces of a closing tag in the name.** The locale accepts these patterns, and they're right for someone who has every part.

| Pattern | Person | Right answer | What it gave |
|-|-|-|-|
| `{given} <i>{middle}</i> {family}` | given "Ada", family "King" | `Ada King` | `Ada i> King` |
| The same | given "Siti", middle "Aminah" | `Siti <i>Aminah</i>` | `Siti <i>Aminah<` |
| `<b>{given} {family}, {suffix}</b>` | given "Ada", family "King" | `<b>Ada King</b>` | `<b>Ada King/b>` |
| `{given} {middle} <b>{family}</b>` | given "Siti", middle "Aminah" | `Siti Aminah` | `Siti Aminah/b>` |

NOTES.md says that a pair with no field in it, "as in `<b>`", is plain text, and its rule 5 says that an absent part leaves no punctuation. README.md says that what touches a field goes with it, and that a word at the end is for the whole name. One could argue over which of those a closing tag is, but none of them cuts it in two.

**2. Some scripts' commas are left behind.** `{given} {family}፣ {suffix}`, with the Ethiopic comma (U+1363), gave "Abebe Bikila፣" for given "Abebe" and family "Bikila". It should be "Abebe Bikila", by rule 5, as it is with ",", "،" and "、". The half-width "､" (U+FF64), the Armenian "՝" (U+055D) and the Burmese "၊" (U+104A) are left too.

**3. Someone can be shown as a bare particle.** With `{title} {given}`, title "Sra.", given "Maria", middle "da", family "Silva" and preferred "da Silva" gave "Sra. da". Title "Mw.", given "Anna", family "van der Berg" and preferred "van Berg" gave "Mw. van". Both particles are in the locale's list, and rule 10 rules that out. The form needs a name in it, as in "Sra. da Silva". It takes an unusual record.

### For the owner to decide
These follow README.md or NOTES.md, but could hurt a user.
- **A newcomer can take someone's printed badge.** This is NOTES.md's open question, and it isn't only about single names. Sam Lee Stone has "Sam Stone", and a Sam Stone with no middle name joins. They get "Sam Lee Stone" and "Sam Stone", both distinct, so the old badge and rotas now name the newcomer. The ticket says that a member keeps their form "even if a newcomer would have needed it". Only comparing the answers with the earlier forms shows the change.
- **Two people with the same full name aren't reported if one keeps a form.** Sam Stone ("Sam") and a new Sam Stone get "Sam" and "Sam S.", though either form could mean either man. With no earlier forms, both are reported.
- **A preferred name can still double a family name.** Beside the limits that README.md gives, these are formal forms:
  - Family "Costa", "Silva" and "Santos", preferred "Ana Silva Santos": "Ana Silva Costa Silva Santos".
  - Family "García Márquez" as one part, preferred "Gabo García": "Gabo García García Márquez".
  - Family "García", preferred "Pepe Garcia": "Pepe Garcia García".
  - Family "Hall", preferred "Hall, Bob": "Hall, Bob Hall".
- **A preferred name can be split by coincidence.** Leanne Lee who prefers "Lee Ann" is "Ann Lee" in formal use.
- **Going by a family name makes it a single name.** Dr. Robert Hall who prefers "Hall" is "Hall" in formal use. Beside a James Hall who does too, both are reported.
- **Two ordinary ways to type one name count as distinct,** with no intent to deceive: "Ștefan" and "Ştefan", "علي" and "علی" from Arabic and Persian keyboards, and "Νίκος" and "ΝΙΚΟΣ", since Greek capitals drop the accent.
- **A word that's typed for a missing name is shown.** Sukarno with the family name "N/A" is filed as "N/A, Sukarno".
- **A comma can outlast the part that it was for.** `{given} {family}, {suffix} ({title})` gives "Ada King, (Dr.)", since a comma beats a space.
- **README.md's times are for simple names.** A million people who each had accents, two family names with particles and a preferred name took 14 s to format, 20 s to shorten and 37 s to sort. With plain names it was 0.4 s, 4 s and 5.5 s.

## 2027-01-07, at f6a2ed0
The code is the same as in the review above, so its bugs still stand. From a separate caller, I tried about 70 more patterns, among them ones with only some of the family names, and unusual initials, sorting in eight scripts, and long lists of particles outside ASCII.

In 10,000 random groups, the forms, sort parts and reports were the same, apart from the retyping, when the names were in capitals, decomposed, padded or typed with other spaces, hyphens and apostrophes, and when each person stated the locale's particles. Reversing a group with earlier forms changed nobody's form, and everyone with a preferred name was greeted by it. Names of 80,000 flags, joined emoji, conjuncts or mixed accents took linear time. I found no bug in keeping short forms or in the order of sorting.

### Bugs, worst first
As above, each pattern is the only given-first formal one in README.md's Dutch locale, and the call is `format(name, :formal)`.

**1. Someone who goes by one of their family names can be shown by the other one alone.** Take given "Pablo", family "Ruiz" and "Picasso", and preferred "Picasso".
- `{given} {first_family}`, the usual Spanish form, gave "Ruiz". With no preferred name it gives "Pablo Ruiz", and with "Pablito" it gives "Pablito Ruiz".
- It's still "Ruiz" if `{given} {family}` is listed before that pattern.
- The sorted pattern `{first_family}, {given}` gave "Ruiz" too, with "Ruiz" as the only sort part.
- The Portuguese `{given} {last_family}` gave "Silva" for given "Ana", family "Costa" and "Silva", and preferred "Costa".

Each form should have the preferred name in it, as "Picasso" or "Ruiz Picasso" does. SPEC.md says that a preferred name overrides the locale's defaults. NOTES.md says that it applies in formal and sorted use, and that one that's a family name "is shown once". Its exception is for patterns with no `{given}`, and these have one.

**2. A mark that touches a field doesn't always go with it.** README.md says that it does, and rule 5 says that an absent part leaves no punctuation. The locale accepts these patterns, and they're right for someone who has every part. They're like bug 1 above, but have no tags. Slashes around the family name are how GEDCOM files write a name.

| Pattern | Person | Right answer | What it gave |
|-|-|-|-|
| `{given} {middle} /{family}/` | given "Siti", middle "Aminah" | `Siti Aminah` | `Siti Aminah/` |
| `{given} /{family}/ {suffix}` | given "Ada", family "King" | `Ada /King/` | `Ada /King` |
| `{given} —{middle}— {family}` | The same | `Ada King` | `Ada— King` |
| `{given} {family} *{suffix}*様` | The same | `Ada King様` | `Ada King*様` |
| `{given:letter}．{middle:letter}． {family}` | The same | `A． King`, as it's `A. King` with ASCII periods | `A King` |

The Devanagari abbreviation sign "॰" is lost in the same way as that full-width period.

**3. Two Hebrew abbreviations keep the word for an absent part.** Take the pattern `{given} X {middle} {family} Y`, where X is `ב"ר` ("son of") and Y is `ז"ל` ("the late"), both typed with an ASCII `"`, as is usual. For given "Moshe" and family "Cohen" it gave "Moshe X Cohen Y". It should be "Moshe Cohen Y", since NOTES.md says that a word between two fields goes with the one after it. It is that if they're typed with "״" (U+05F4). A pattern with just one such word is refused for its unmatched `"`.

**4. Two kinds of initials are wrong.**
- "M.ª" is the standard Spanish abbreviation of María. `{given:initials} {family}` gave "M. ª. J. Ruiz" for given "M.ª José" and family "Ruiz". It should be "M. J. Ruiz", as it is for "Mª José", since "ª" begins no name.
- With an empty `initial_separator`, `{given:initials:lower}` made "κ.ς." of "Κώστας Σπύρος". It should be "κ.σ.", since "ς" only ends a word.

### For the owner to decide
These follow README.md or NOTES.md, or could be read that way, but could hurt a user.
- **A particle that's recorded as a family name of its own is shown bare.** Sra. Maria with the family names "da" and "Silva", as a caller who splits at spaces would give them, is "Sra. da" under `{title} {first_family}`. Beside Maria Costa, her short form is "Maria d.". Rule 10 forbids the first, unless "da" counts as a name there.
- **A word that joins two family names stays when there's only one.** `{given} {earlier_family} y {last_family}` gives "Ada y King".
- **An honorific is lost if an absent field follows it.** `{given} {family}様（{title}）` gives "Ada King", with no 様, to someone with no title.
- **A later step can give a shorter form, and get a third person reported.** With the steps `{given}`, `{given} {middle:letter}.` and `{given} {family}`, Siti Aminah and Siti Aisyah, who have no family name, go from "Siti A." back to "Siti". Someone with the single name Siti is then reported with them.
- **A period or a space alone can tell two people apart.** Sam Stone keeps "Sam S." beside a newcomer with the family name "S", who gets "Sam S". The given names "J.R." and "J. R." are distinct too, though README.md says that spacing is ignored, and "Hall, Jane" is filed between those two Halls.
- **A person's own list of particles is slow outside ASCII.** Making 200,000 names that each state 600 Arabic entries took 30 s. Formatting, shortening and sorting them then took 3 s in all.
