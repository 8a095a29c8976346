# names
This Stet package formats people's names for greeting, listing and sorting. You supply the parts of each name, and your locale's patterns, such as `{family}, {given}`. The package picks a pattern, makes initials, and leaves out the punctuation around any part that someone doesn't have. For a group, it finds short forms that still tell everyone apart, and reports those that it can't.

Add it with `stet add FOLDER acme/names`, where FOLDER is this one. It uses no ports.

## An example
Save this as your program's src/main.stet, and run it with `stet run`. The comments show what it prints.

```stet
import acme/names { Conventions, Locale, Name, Patterns, Person }

fn main() {
  // Patterns go in backticks, so that Stet leaves their braces alone.
  conventions = Conventions {
    default_order: :given_first,
    given_first: Patterns {
      formal: [`{title} {family}`, `{given} {middle:initials} {family}, {suffix}`],
      informal: [`{given}`],
      sorted: [`{family}, {given} {middle}, {suffix}`],
      short: [
        `{given}`,
        `{given} {family:letter}.`,
        `{given} {family}`,
        `{given} {middle} {family}`,
      ],
    },
    family_first: Patterns {
      formal: [`{title} {family}`, `{family} {middle} {given}`],
      informal: [`{given}`],
      sorted: [`{family} {middle} {given}`],
      short: [`{given}`, `{family} {given}`, `{family} {middle} {given}`],
    },
  }

  locale = Locale(conventions)
  group = [
    Name(Person { given: "Sam", middle: "Jean-Paul", family: ["Stone"] }),
    Name(Person { given: "Samuel", family: ["García", "Ruiz"], preferred: "Sam" }),
    Name(Person { given: "Wei", family: ["Li"], order: :family_first }),
    Name(Person { given: "Sukarno" }),
  ]

  // Sam J.-P. Stone; Sam García Ruiz; Li Wei; Sukarno
  Console.print(group.map(name => locale.format(name, :formal)).join("; "))

  // García Ruiz, Sam; Li Wei; Stone, Sam Jean-Paul; Sukarno
  Console.print(locale.sort_order(group).map(at => locale.format(group[at], :sorted)).join("; "))

  // Sam S., then Sam G., Wei and Sukarno
  for form in locale.short_forms(group) {
    match form {
      :distinct(text) => Console.print(text)
      :ambiguous(text, _) => Console.print("{text} (shared with someone else)")
    }
  }
}
```

For a longer example, run `stet run demo/main.stet` in this folder. tests/samples.tests has a Japanese locale.

**Names aren't escaped for HTML.** A `<` or a `&` in a name is shown as it is, so a form isn't safe to use as HTML unless you trust the names.

## The calls
| Call | What it does |
|-|-|
| `Name(person)` | Takes any of `title`, `given`, `middle`, `family`, `suffix`, `preferred`, `order` and `particles`. It fails with `NoName` if none of them is a name. |
| `Locale(conventions)` | Reads and checks the patterns. It fails with `PatternError` or `MissingPatterns`. |
| `locale.format(name, style)` | Returns the `:formal`, `:informal` or `:sorted` form. |
| `locale.short_forms(group)` | Returns `:distinct(text)` for each member, or reports them as `:ambiguous(text, first)`, where `first` is the position of the first member with that form. |
| `locale.short_forms(group, earlier)` | Does the same, but lets members keep the forms that they had. |
| `locale.sort_order(group)` | Returns the members' positions in sorted order, comparing name by name and ignoring case, accents and punctuation. |
| `locale.sort_parts(name)` | Returns the names that someone is filed under, such as `["Stone", "Sam"]`. `sort_order` knows no language's alphabet, so give these to a collator if Å has to follow Z. |

## Patterns
The fields are `{title}`, `{given}`, `{middle}`, `{family}` and `{suffix}`. `{family}` is all of the family names. For some of them, use `{first_family}` and `{later_family}`, or `{earlier_family}` and `{last_family}`.

Modifiers follow a colon, as in `{family:letter:upper}`. `:initials` makes "J.-P. M." of "Jean-Paul Marie", and `:letter` makes "J". `:upper` and `:lower` change case, and `:capital` makes just the first character a capital. The conventions' `spelling` sets the marks after and between initials, and Turkish capitals.

A person's stated order, or else the default one, picks `given_first` or `family_first`. Of a style's patterns, the first for which they have every part is used, or else the last that shows one of their names. Someone with a single name gets just that name, so put the words of a greeting around the result and not in the pattern.

Punctuation goes with an absent part, apart from the cases under Limits:

| Pattern | Without a middle name | Why |
|-|-|-|
| `{given} {middle:letter}. {family}` | Ada King | What touches a field goes with it, unless it's a separator. |
| `{family}, {middle} {given}` | King, Ada | One separator stays. A comma beats a space, which beats a hyphen. |
| `{given} ({middle}) {family}` | Ada King | Brackets and quotes stay only while they hold something. |
| `{given} <i>{middle}</i> {family}` | Ada King | So does a pair of tags. |
| `{family} {given} {middle}様` | King Ada様 | A word at the end is for the whole name. |

## Short forms
Each pattern in `short` is a *step*, and the shortest comes first. Everyone starts at the first step, and takes the next when another member has needed a form that reads the same. Those who still clash at their last step are reported.

Two forms *read the same* if they differ only in case, extra spaces, encoding, invisible characters, or the kind of space, hyphen or apostrophe. Accents count, so "José" isn't "Jose".

When someone joins, pass the forms that the members had before, and it's the newcomer who takes a longer one. Add this to the example's `main`:

```stet
var team: List<Name> = [
  Name(Person { given: "Sam", family: ["Stone"] }),
  Name(Person { given: "Ada", family: ["King"] }),
]

var badges = locale.short_forms(team).map(form => copy form.text())
Console.print(badges.join("; "))  // Sam; Ada

team.push(Name(Person { given: "Sam", family: ["Green"] }))
badges = locale.short_forms(team, badges).map(form => copy form.text())
Console.print(badges.join("; "))  // Sam; Ada; Sam G.
```

The earlier forms are in the group's order, so when someone leaves, remove their entry too. An entry only counts if it's exactly one of the forms that the member can have today.

**A kept form still grows if it would otherwise be reported,** unless it's the member's last. So Sam Stone becomes "Sam S." when someone with the single name Sam joins. Compare the answers with the earlier forms to see which badges need printing.

## Preferred names
A preferred name takes the place of `{given}` and `{middle}` in every style. For a legal name, leave `preferred` out.

If it begins or ends with a family name, or with all of them, it's *split* into that name and the rest, and just the rest takes their place. So Robert Hall who prefers "Bob Hall" is filed as "Hall, Bob". His informal form and first short form are "Bob Hall", as he wrote it.

Someone may also go by one of their family names, or by all of them. If their formal or sorted pattern has `{given}` but would leave that name out, they get the preferred name alone. So Pablo Ruiz Picasso who prefers "Picasso" is just that under `{given} {first_family}`.

## Particles
A *particle* is a beginning of a family name, such as "van" or "al-", and the rest is the name's *core*. A locale may list its particles, as this Dutch one does. Add it to the example's `main`:

```stet
var dutch = conventions
dutch.particles = ["van", "van der", "de", "da", "'t", "al-", "d'"]
dutch.given_first.formal[0] = `{title} {family:capital}`
dutch.given_first.sorted = [`{family:core}, {given} {middle} {family:particle}, {suffix}`]

vincent = Name(Person { title: "Dhr.", given: "Vincent", family: ["van Gogh"] })
Console.print(Locale(dutch).format(vincent, :formal))  // Dhr. Van Gogh
Console.print(Locale(dutch).format(vincent, :sorted))  // Gogh, Vincent van
```

**Particles are never guessed.** Only the list decides, so Dick Van Dyke is filed under D there. A person's own `particles` replace the locale's, and `particles: []` keeps their family names whole.

| Pattern | van Gogh | al-Sayed | King |
|-|-|-|-|
| `{family:core}` | Gogh | Sayed | King |
| `{family:particle}` | van | al- | |
| `{family:letter}` | G | S | K |
| `{family:initials}` | v. G. | a.-S. | K. |
| `{family:particle} {family:letter}.` | van G. | al-S. | K. |

## Limits
- A pattern can have up to 1,000 bytes.
- A slash or a dash is a separator even where it touches a field, so `{given} /{family}/ {suffix}` gives "Ada /King".
- Marks such as `*` don't pair up, so `*{family} {suffix}*` gives "\*King" without a suffix.
- A mark just before a final word stays with that word, so `{given} {family} *{suffix}*様` gives "Ada King\*様".
- A comma inside brackets, quotes or tags stays with what they hold, so write `<b>{family}</b>, {suffix}` and not `<b>{family},</b> {suffix}`.
- An entity such as `&nbsp;` in a pattern isn't read as one character, so an absent part can cut it. Type the character itself.
- A field in an attribute counts like any other, for order and for sorting.
- In a pattern, only "." is an initial's period.
- An ASCII `"` in a pattern is always a quote, unless it's in a tag, so Hebrew abbreviations need "״".
- A family name isn't recognized in the middle of a preferred name, as in "Bob Hall Jr.", or with no space beside it, as in "田中ケン". Nor is a title or a suffix, so "Dr. Hall" is filed as "Hall, Dr.".
- A family name that's left in the rest of a preferred name, or spelled differently there, is shown twice. José García who prefers "Pepe Garcia" is "Pepe Garcia García".
- "J.R." and "J. R." count as different.
- A million plain names take about half a second to format, and 2 to 4 seconds to shorten or sort. Accents, particles and preferred names can make that many times longer.
- The length of a locale's list of particles hardly matters. A person's own costs `Name(person)` about 30 µs for 600 entries in ASCII, and longer for others.

NOTES.md has the rules for rarer cases.

## What's proved
`stet prove` proves these for every input. The proofs start from a pattern's list of fields, take as given which texts read the same, and assume that Stet's own libraries do what they claim.

- No call panics or runs forever, though one could run out of memory. No locale accepts a pattern of more than 1,000 bytes.
- Only a person with no name is refused. A part that `Name` keeps is just trimmed, or takes its spelling from the preferred name, and family names stay in order.
- Someone with a single name gets exactly that name: in every style, as their only sort part, and as their short form in any group.
- Anyone else's forms and sort parts come from the patterns for their order, chosen as described above, unless a preferred name takes a pattern's place or no pattern can name them.
- A formal, informal or short form is a single or preferred name alone, or else has its fields in the person's order, apart from `:particle` ones.
- A form has each of its pattern's fields in turn, and a field with no modifier is its part, byte for byte.
- A `Name` doesn't keep the given and middle names that a preferred one replaces, so no pattern can show them.
- The informal form has the preferred name as it was written, provided that no informal pattern for that order changes case. A split name is the whole informal form, and the first short form.
- Someone who goes by one of their family names has it in their formal or sorted form, if the chosen pattern has `{given}` and no modifiers.
- If splitting a preferred name leaves just a particle, a chosen formal or sorted pattern is only used if it has a field for one of the person's family names.
- A particle, the space after it and the core are exactly the family name, and the core is never empty. Particles never change a preferred name, and they change no part of anyone who doesn't have one.
- Each member of a group gets one of their own short forms, and is reported exactly when it reads the same as another member's. A form grows no further than it has to, and only a last form is reported.
- A member only loses an earlier form that counts if it isn't their last, and it reads the same as another member's answer or as another earlier form that counts. Nobody is newly given it unless they have nothing longer. A group that gives back the forms that it just got has the same answers again.
- `sort_order` lists each member once, in order of their sort parts, then of their sorted forms, and then as they were given.

## What's only tested
`stet test --scripts` runs examples and generated tests, and compares the calls with a slow model in tests/model.tests. Only tests check the following.

- Patterns are read as you meant them, and the right ones are refused. That a pattern's fields are in its list's order is checked whenever a locale is made.
- Each field stands for the right part, and initials, capitals, `:core` and `:particle` show what they should.
- An absent part takes its punctuation and tags with it, and nobody is shown as a blank, a bare title or a bare particle.
- The right characters, such as "." or "~", count as no name at all.
- A pattern is rightly judged to have every part, to name someone, or to show their preferred name. That decides which steps they can take.
- The right preferred names are split, at the right place, a rest that's a particle is recognized, and no pattern is replaced needlessly. A preferred name is still shown under modifiers, or if it's all of the family names together.
- The right entry is taken for the particle, and from the right list.
- The right texts read the same, and sort parts are chosen and compared as described.
- A group's short forms don't depend on its order, and an empty earlier form never counts.
- A group of 200,000, or a name of as many words, is handled in good time.
