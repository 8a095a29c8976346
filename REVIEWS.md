# Reviews

## 2027-01-07, at a92ad64
I tried about 50 patterns against people with parts missing, preferred names that overlap family names and particles, sorting and initials in several scripts, and members who join, leave or share an earlier form. README.md's examples, run from another package, print what they say. Groups of a million, and names of 200,000 words, accents or spaces, caused no panic and no runaway time.

### Bugs, worst first
Each pattern here is the only given-first formal one in README.md's Dutch locale, and the call is `format(name, :formal)`.

**1. An absent part leaves pieces of a closing tag in the name.** The locale accepts these patterns, and they're right for someone who has every part.

| Pattern | Person | Right answer | What it gave |
|-|-|-|-|
| `{given} <i>{middle}</i> {family}` | given "Ada", family "King" | `Ada King` | `Ada i> King` |
| The same | given "Siti", middle "Aminah" | `Siti <i>Aminah</i>` | `Siti <i>Aminah<` |
| `<b>{given} {family}, {suffix}</b>` | given "Ada", family "King" | `<b>Ada King</b>` | `<b>Ada King/b>` |
| `{given} {middle} <b>{family}</b>` | given "Siti", middle "Aminah" | `Siti Aminah` | `Siti Aminah/b>` |

NOTES.md says that a pair with no field in it, "as in `<b>`", is plain text, and its rule 5 says that an absent part leaves no punctuation. README.md says that what touches a field goes with it, and that a word at the end is for the whole name. One could argue over which of those a closing tag is, but none of them cuts it in two.

**2. Some scripts' commas are left behind.** `{given} {family}፣ {suffix}`, with the Ethiopic comma (U+1363), gave "Abebe Bikila፣" for given "Abebe" and family "Bikila". It should be "Abebe Bikila", by rule 5, as it is with ",", "،" and "、". The half-width "､" (U+FF64), the Armenian "՝" (U+055D) and the Burmese "၊" (U+104A) are left too.

**3. Someone can be shown as a bare particle.** With `{title} {given}`, title "Sra.", given "Maria", middle "da", family "Silva" and preferred "da Silva" gave "Sra. da". Title "Mw.", given "Anna", family "van der Berg" and preferred "van Berg" gave "Mw. van". Both particles are in the locale's list, and rule 10 rules that out. The form needs a name in it, as in "Sra. da Silva". It takes an unusual record.

### For the owner to decide
These follow README.md or NOTES.md, but could hurt a user.
- **A newcomer can take someone's printed badge.** This is NOTES.md's open question, and it isn't only about single names. Sam Lee Stone has "Sam Stone", and a Sam Stone with no middle name joins. They get "Sam Lee Stone" and "Sam Stone", both distinct, so the old badge and rotas now name the newcomer. The ticket says that a member keeps their form "even if a newcomer would have needed it". Only comparing the answers with the earlier forms shows the change.
- **Two people with the same full name aren't reported if one keeps a form.** Sam Stone ("Sam") and a new Sam Stone get "Sam" and "Sam S.", though either form could mean either man. With no earlier forms, both are reported.
- **A preferred name can still double a family name.** Beside the limits that README.md gives, these are formal forms:
  - Family "Costa", "Silva" and "Santos", preferred "Ana Silva Santos": "Ana Silva Costa Silva Santos".
  - Family "García Márquez" as one part, preferred "Gabo García": "Gabo García García Márquez".
  - Family "García", preferred "Pepe Garcia": "Pepe Garcia García".
  - Family "Hall", preferred "Hall, Bob": "Hall, Bob Hall".
- **A preferred name can be split by coincidence.** Leanne Lee who prefers "Lee Ann" is "Ann Lee" in formal use.
- **Going by a family name makes it a single name.** Dr. Robert Hall who prefers "Hall" is "Hall" in formal use. Beside a James Hall who does too, both are reported.
- **Two ordinary ways to type one name count as distinct,** with no intent to deceive: "Ștefan" and "Ştefan", "علي" and "علی" from Arabic and Persian keyboards, and "Νίκος" and "ΝΙΚΟΣ", since Greek capitals drop the accent.
- **A word that's typed for a missing name is shown.** Sukarno with the family name "N/A" is filed as "N/A, Sukarno".
- **A comma can outlast the part that it was for.** `{given} {family}, {suffix} ({title})` gives "Ada King, (Dr.)", since a comma beats a space.
- **README.md's times are for simple names.** A million people who each had accents, two family names with particles and a preferred name took 14 s to format, 20 s to shorten and 37 s to sort. With plain names it was 0.4 s, 4 s and 5.5 s.
