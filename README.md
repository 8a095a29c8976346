# names
A Stet package that formats people's names for greeting, listing and sorting, by patterns that you supply. For a group, it finds short forms that still tell everyone apart, and reports those that it can't.

Add it with `stet add FOLDER acme/names`, where FOLDER is this one. It uses no ports.

```stet
import acme/names { Conventions, Locale, Name, Patterns, Person }

fn main() {
  // Patterns go in backticks, so that Stet leaves their braces alone.
  conventions = Conventions {
    default_order: :given_first,
    given_first: Patterns {
      formal: [`{title} {family}`, `{given} {middle:initials} {family}, {suffix}`],
      informal: [`{given}`],
      sorted: [`{family}, {given} {middle}, {suffix}`],
      short: [
        `{given}`,
        `{given} {family:letter}.`,
        `{given} {family}`,
        `{given} {middle} {family}`,
      ],
    },
    family_first: Patterns {
      formal: [`{title} {family}`, `{family} {middle} {given}`],
      informal: [`{given}`],
      sorted: [`{family} {middle} {given}`],
      short: [`{given}`, `{family} {given}`, `{family} {middle} {given}`],
    },
  }

  locale = Locale(conventions)
  group = [
    Name(Person { given: "Sam", middle: "Jean-Paul", family: ["Stone"] }),
    Name(Person { given: "Samuel", family: ["García", "Ruiz"], preferred: "Sam" }),
    Name(Person { given: "Wei", family: ["Li"], order: :family_first }),
    Name(Person { given: "Sukarno" }),
  ]

  // Sam J.-P. Stone; Sam García Ruiz; Li Wei; Sukarno
  Console.print(group.map(name => locale.format(name, :formal)).join("; "))

  // García Ruiz, Sam; Li Wei; Stone, Sam Jean-Paul; Sukarno
  Console.print(locale.sort_order(group).map(at => locale.format(group[at], :sorted)).join("; "))

  // Sam S., then Sam G., Wei and Sukarno
  for form in locale.short_forms(group) {
    match form {
      :distinct(text) => Console.print(text)
      :ambiguous(text, _) => Console.print("{text} (shared with someone else)")
    }
  }
}
```

demo/main.stet is a longer example, which `stet run demo/main.stet` runs. tests/samples.tests has a Japanese locale.

| Call | What it does |
|-|-|
| `Name(person)` | Takes any of `title`, `given`, `middle`, `family`, `suffix`, `preferred`, `order` and `particles`. It fails with `NoName` if none of them is a name. |
| `Locale(conventions)` | Reads and checks the patterns, each of which can have up to 1,000 bytes. It fails with `PatternError` or `MissingPatterns`. |
| `locale.format(name, style)` | Returns the `:formal`, `:informal` or `:sorted` form. |
| `locale.short_forms(group)` | Returns `:distinct(text)` or `:ambiguous(text, first)` for each member. `first` is the position of the first member with that form. |
| `locale.short_forms(group, earlier)` | Does the same, but lets members keep the forms that they had. See Joining a team. |
| `locale.sort_order(group)` | Returns the members' positions in sorted order, comparing name by name and ignoring case, accents and punctuation. |
| `locale.sort_parts(name)` | Returns the names that someone is filed under, such as `["Stone", "Sam"]`. Family fields in a row make one name. `sort_order` knows no language's alphabet, so give these to a collator if Å has to follow Z. |

A million plain names take about half a second to format, and 2 to 4 seconds to shorten or sort. Accents, particles and preferred names can make that many times longer.

## Joining a team
Pass the short forms that the members had before, and it's the newcomer who takes a longer one. With the locale above:

```stet
var team: List<Name> = [
  Name(Person { given: "Sam", family: ["Stone"] }),
  Name(Person { given: "Ada", family: ["King"] }),
]

var badges = locale.short_forms(team).map(form => copy form.text())
Console.print(badges.join("; "))  // Sam; Ada

team.push(Name(Person { given: "Sam", family: ["Green"] }))
badges = locale.short_forms(team, badges).map(form => copy form.text())
Console.print(badges.join("; "))  // Sam; Ada; Sam G.
```

The earlier forms are in the group's order, so when someone leaves, remove their entry too. An entry only counts if it's exactly one of the forms that the member can have today. If it isn't, or is empty or missing, they're a newcomer. Extra entries are ignored.

A member keeps their form even if a shorter one is now free. They count as having needed it and their forms before it, going by the first step that gives it. So beside a "Sam S.", Sam Green is "Sam G." and not "Sam".

**A kept form still grows if it would otherwise be reported,** unless it's the member's last. That happens if two members had the same form, or if someone else has no longer one. So Sam Stone becomes "Sam S." when someone with the single name Sam joins. Compare the answers with the earlier forms to see which badges need printing.

## Patterns
**Fields** are `{title}`, `{given}`, `{middle}`, `{family}` and `{suffix}`. `{family}` is all of the family names. For some of them, use `{first_family}` and `{later_family}`, or `{earlier_family}` and `{last_family}`.

**A preferred name** takes the place of `{given}` and `{middle}`. If it begins or ends with a family name, or with all of them, it's split, and just the rest takes their place. So Robert Hall who prefers "Bob Hall" is filed as "Hall, Bob". His informal form and first short form are "Bob Hall", as he wrote it, and a later step is only used if it spells out both pieces. A family name in the middle, as in "Bob Hall Jr.", or with no space beside it, as in "田中ケン", isn't recognized. Nor is a title or a suffix that's typed into a preferred name, so "Dr. Hall" is split like "Bob Hall", and is filed as "Hall, Dr.".

Someone may also go by one of their family names, or by all of them. If their formal or sorted pattern has `{given}` but would leave out such a name, the form is the preferred name alone, which is then their only sort part too. So Pablo Ruiz Picasso who prefers "Picasso" is just that under `{given} {first_family}`. A name's core or initial counts as showing it. A pattern with no `{given}` is used as it is, and may give "Sr. Ruiz".

**Modifiers** follow a colon, as in `{family:letter:upper}`. `:initials` makes "J.-P. M." of "Jean-Paul Marie", and `:letter` makes "J". `:upper` and `:lower` change case, and `:capital` makes just the first character a capital. A field can have one of those three, which applies last. The conventions' `spelling` sets the marks after and between initials, and Turkish capitals. A family field can also have `:core` or `:particle`, which are described under Particles.

**Which pattern is used.** A person's stated order, or else the default one, picks `given_first` or `family_first`. Of a style's patterns, the first for which they have every part is used, or else the last that shows one of their names. Each pattern in `short` is a step, and someone takes the next one when another member has needed the same form. A form never grows past the last step, so middle names only tell people apart if a step has `{middle}`. Someone with a single name gets just that name, so put the words of a greeting around the result and not in the pattern.

**Punctuation** goes with an absent part, apart from the cases under Limits:

| Pattern | Without a middle name | Why |
|-|-|-|
| `{given} {middle:letter}. {family}` | Ada King | What touches a field goes with it, unless it's a separator. |
| `{family}, {middle} {given}` | King, Ada | One separator stays. A comma beats a space, which beats a hyphen. |
| `{given}.{middle}.{family}` | Ada.King | A period that's alone between two fields is like a hyphen, unless it follows `:letter` or `:initials`. |
| `{given} ({middle}) {family}` | Ada King | Brackets and quotes stay only while they hold something. |
| `{family} {given} {middle}様` | King Ada様 | A word at the end is for the whole name. |

The Burmese "၊", and every punctuation mark that Unicode names a comma or a semicolon, acts as "," does.

A `<` and a later `>` are brackets if a field is between them. Other marks, such as `*`, don't pair up. So `*{family} {suffix}*` gives "\*King" without a suffix.

**Tags** pair up too. A closing tag pairs with the nearest free opening one of its name, inside the same brackets or quotes, and the opening one may have attributes. If a field is between them, they're brackets, so `{given} <i>{middle}</i> {family}` gives "Ada King". A comma inside them stays with what they hold, so write `<b>{family}</b>, {suffix}`. Any other tag is plain text that's shown whole or not at all.

**Names aren't escaped for HTML.** A `<` or a `&` in a name is shown as it is, so a form isn't safe to use as HTML unless you trust the names.

## Particles
A locale may list the particles that family names begin with. This Dutch one starts from the conventions above:

```stet
var dutch = conventions
dutch.particles = ["van", "van der", "de", "da", "'t", "al-", "d'"]
dutch.given_first.formal[0] = `{title} {family:capital}`
dutch.given_first.sorted = [`{family:core}, {given} {middle} {family:particle}, {suffix}`]

vincent = Name(Person { title: "Dhr.", given: "Vincent", family: ["van Gogh"] })
Console.print(Locale(dutch).format(vincent, :formal))  // Dhr. Van Gogh
Console.print(Locale(dutch).format(vincent, :sorted))  // Gogh, Vincent van
```

**Particles are never guessed.** Only the list decides, so Dick Van Dyke is filed under D there, unless he states otherwise. A person's own `particles` replace the locale's, and `particles: []` keeps their family names whole. A single name is always whole.

A family name's *particle* is the longest entry that it begins with and that leaves a name, and the rest is its *core*. A space has to follow the entry, unless it ends with a hyphen or an apostrophe. Case, extra spaces and the kind of space, hyphen or apostrophe are ignored, but accents count.

| Pattern | van Gogh | al-Sayed | King | Why |
|-|-|-|-|-|
| `{family:core}` | Gogh | Sayed | King | It's a family name, and is filed as it's shown. |
| `{family:particle}` | van | al- | | Like a suffix, it isn't a name or a sort part, and doesn't count for order. A pattern needs another field that's a name. |
| `{family:letter}` | G | S | K | It's the core's, unless the field has `:particle`. |
| `{family:initials}` | v. G. | a.-S. | K. | Add `:core` to leave out the particle. |
| `{family:particle} {family:letter}.` | van G. | al-S. | K. | Spaces between a particle and its core give way to the person's own. |

`:core` and `:particle` apply before other modifiers. In a field with several family names, only the first one's particle counts.

A preferred name also matches a family name without its leading particle, which is then dropped. So Maria da Silva is filed as "Silva, Mia" if she prefers "Mia Silva", and as "Silva, Mia da" if she prefers "Mia da Silva". That happens when a locale shows the name, so a `Name`'s own fields and `single()` never depend on particles.

If splitting a preferred name leaves just a particle, and a formal or sorted pattern would show that and no other name or initial, the preferred name alone is the form and the only sort part. So Maria Silva who prefers "da Silva" is just that under `{title} {given}`. A part that's recorded on its own, such as the given name "Van", is still a name.

A locale's list is read once, and its length hardly matters. A person's own is read by `Name(person)`, which takes about 30 µs for 600 entries in ASCII, and longer for others.

## Limits
- A slash or a dash is a separator even where it touches a field, so `{given} /{family}/ {suffix}` gives "Ada /King".
- A mark just before a final word stays with that word, so `{given} {family} *{suffix}*様` gives "Ada King\*様".
- In a pattern, only "." is an initial's period.
- An ASCII `"` in a pattern is always a quote, unless it's in a tag, so Hebrew abbreviations need "״".
- A family name that's left in the rest of a preferred name, or spelled differently there, is shown twice. José García who prefers "Pepe Garcia" is "Pepe Garcia García".
- "J.R." and "J. R." count as different.

## What's proved
The proofs start from a pattern's list of fields, so they don't show that its text was read as you meant it. They also take as given which texts *read the same*, which is only tested. They assume that Stet's own libraries do what they claim.

**Names,** before any particles are looked for
- Only a person with no name is refused. A part with only placeholder characters, such as "." or "~", is dropped. Any other part that's kept is just trimmed, or takes its spelling from the preferred name. Family names stay in order. Which characters are placeholders is only tested.
- A `Name` doesn't keep the given and middle names that a preferred one replaces, so no pattern can show them. Nor does it put a whole preferred name beside a family name that reads the same, unless the given name did too.
- If a preferred name is split, one end of it is the given name and the other is a family name, or all of them. One that reads as the given name, or as the given and middle names, is never split. Which others are split, and where, is only tested.

**Particles**
- A particle, the space after it and the core are exactly the family name, and the core is never empty or a placeholder. That name is the one that was written, for anyone with no preferred name. Which entry is the particle, and that the space has only spaces in it, are only tested.
- Particles don't change a title, a middle name, a suffix, a stated order or a preferred name. Nor do they change a given or a family name, unless the person has a preferred name. What they change then is only tested.
- A pattern can only name someone if it has a field for a given, middle or family name that they have. A `:particle` field doesn't count.

**Forms**
- Someone with a single name gets exactly that name, whatever particles are listed: in every style, as their only sort part, and as their short form in any group.
- Anyone else's forms and sort parts come from the patterns that you supplied for that style and for their stated order, or else the default one, with the locale's spelling, unless a preferred name takes a pattern's place. Of the patterns that can name them, a style uses the first that's complete, or else the last. Whether a pattern is complete or can name someone is only tested, as is the form that lists all their names when none can.
- A preferred name only takes the place of a formal or sorted pattern that has `{given}`, and only if it's a family name or splits to leave a particle. If it replaces the sorted one, it's the only sort part. That it replaces no pattern needlessly for those people is only tested.
- Someone who goes by one of their family names has it in their formal or sorted form, if the chosen pattern has `{given}` and no modifiers. With modifiers, or for all of the family names together, that's only tested.
- If splitting a preferred name leaves a particle, a chosen formal or sorted pattern is only used if it has a field for one of the person's family names, and not just for its particle. Telling that the rest is a particle is only tested.
- Someone with a preferred name is only greeted by an informal pattern that spells it out. If none does, or if the name is split, they're greeted by that name alone. The greeting has the name exactly as written, with any particle, provided that no informal pattern for their order has `:upper`, `:lower` or `:capital`. If one does, the greeting is only tested.
- A form has each of its pattern's fields, in the pattern's order, and a field with no modifier is its part, byte for byte. Which part each field stands for, and what else the form has before, between or after them, are only tested.
- A formal, informal or short form is a single or preferred name alone, or else comes from a pattern that has its fields in the person's order, apart from `:particle` ones.

**Groups**
- A person's possible short forms are those of the steps that suit them, in order, with their preferred name in place of a first step that doesn't. A preferred name that's split is always the first form. Someone who is left with none gets all their names. A step suits someone if it can name them and uses their preferred name, if they have one. Which steps do is only tested.
- Each member gets one of their own forms, and is reported exactly when it reads the same as another member's. The number is the position of the first member with that form.
- A member's form grows a step at a time, until nobody else has needed it or it's their last. It grows no further than that takes, and only a last form is reported.
- A member whose earlier form counts starts from that form. Nobody is newly given it, or one of that member's forms before it, unless they have nothing longer. That an empty entry never counts is only tested.
- A member only loses an earlier form that counts if it isn't their last, and it reads the same as another member's answer or as another earlier form that counts. So a newcomer with nothing longer can take it from them.
- A group that gives back the forms that it just got has the same answers again.
- `sort_order` lists each member once, in order of their sort parts, then of their sorted forms, and then as they were given. How two parts compare is only tested.

**Any input.** No call panics or runs forever, though one could run out of memory. No locale accepts a pattern of more than 1,000 bytes.

## What's only tested
tests/model.tests compares the calls with a slow model, on generated locales, people and groups. Examples and other generated tests cover the punctuation and Unicode.
- Reading patterns, and which ones a locale accepts. That a pattern's fields are in its list's order is checked when the locale is made.
- That an absent part takes its punctuation and tags with it, within the limits above, and that nobody is shown as a blank, a bare title or a bare particle.
- Initials and capitals, what `:core` and `:particle` show, and how the two are joined.
- What counts as reading the same. That ignores case, extra spaces, encoding, invisible characters and the kind of space, hyphen or apostrophe, but not accents. Look-alike letters from different alphabets count as different. With Turkish capitals, I, İ, ı and i are one letter, so "IŞIK" is "Işık" and "MIKE" is "Mike". "Sıla" and "Sila" then read the same too.
- Which of a pattern's fields become sort parts, and that comparing them ignores case, accents and punctuation.
- That a stated list of particles replaces the locale's, and that with no list a family name is whole.
- That a group's short forms don't depend on its order, and that a group of 200,000, or a name of as many words, is handled in good time, even with 600 particles or with earlier forms.
