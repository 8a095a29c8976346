# names
A Stet package that formats people's names for greeting, listing and sorting, by patterns that you supply. For a group, it finds short forms that still tell everyone apart, and reports those that it can't.

Add it with `stet add FOLDER acme/names`, where FOLDER is this one. It uses no ports.

```stet
import acme/names { Conventions, Locale, Name, Patterns, Person }

fn main() {
  // Patterns go in backticks, so that Stet leaves their braces alone.
  locale = Locale(Conventions {
    default_order: :given_first,
    given_first: Patterns {
      formal: [`{title} {family}`, `{given} {middle:initials} {family}, {suffix}`],
      informal: [`{given}`],
      sorted: [`{family}, {given} {middle}, {suffix}`],
      short: [`{given}`, `{given} {family:letter}.`, `{given} {family}`],
    },
    family_first: Patterns {
      formal: [`{title} {family}`, `{family} {middle} {given}`],
      informal: [`{given}`],
      sorted: [`{family} {middle} {given}`],
      short: [`{given}`, `{family} {given}`],
    },
  })

  group = [
    Name(Person { given: "Sam", middle: "Jean-Paul", family: ["Stone"] }),
    Name(Person { given: "Samuel", family: ["García", "Ruiz"], preferred: "Sam" }),
    Name(Person { given: "Wei", family: ["Li"], order: :family_first }),
    Name(Person { given: "Sukarno" }),
  ]

  // Sam J.-P. Stone; Sam García Ruiz; Li Wei; Sukarno
  Console.print(group.map(name => locale.format(name, :formal)).join("; "))

  // García Ruiz, Sam; Li Wei; Stone, Sam Jean-Paul; Sukarno
  Console.print(locale.sort_order(group).map(at => locale.format(group[at], :sorted)).join("; "))

  // Sam S., then Sam G., Wei and Sukarno
  for form in locale.short_forms(group) {
    match form {
      :distinct(text) => Console.print(text)
      :ambiguous(text, _) => Console.print("{text} (shared with someone else)")
    }
  }
}
```

demo/main.stet is a longer example, which `stet run demo/main.stet` runs. tests/samples.tests has a Japanese locale.

| Call | What it does |
|-|-|
| `Name(person)` | Takes any of `title`, `given`, `middle`, `family`, `suffix`, `preferred` and `order`. It fails with `NoName` if none of them is a name. |
| `Locale(conventions)` | Reads and checks the patterns. It fails with `PatternError` or `MissingPatterns`. |
| `locale.format(name, style)` | Returns the `:formal`, `:informal` or `:sorted` form. |
| `locale.short_forms(group)` | Returns `:distinct(text)` or `:ambiguous(text, first)` for each member. `first` is the position of the first member with that form. |
| `locale.sort_order(group)` | Returns the members' positions in sorted order, comparing name by name and ignoring case, accents and punctuation. |
| `locale.sort_parts(name)` | Returns the names that someone is filed under, such as `["Stone", "Sam"]`. `sort_order` knows no language's alphabet, so give these to a collator if Å has to follow Z. |

A million names take about half a second to format, and 2 to 4 seconds to shorten or sort.

## Patterns
**Fields** are `{title}`, `{given}`, `{middle}`, `{family}` and `{suffix}`. `{family}` is all of the family names. For some of them, use `{first_family}` and `{later_family}`, or `{earlier_family}` and `{last_family}`. A preferred name takes the place of `{given}` and `{middle}`.

**Modifiers** follow a colon, as in `{family:letter:upper}`. `:initials` makes "J.-P. M." of "Jean-Paul Marie", and `:letter` makes "J". `:upper` and `:lower` change case. The conventions' `spelling` sets the marks after and between initials, and Turkish capitals.

**Which pattern is used.** A person's stated order, or else the default one, picks `given_first` or `family_first`. Of a style's patterns, the first for which they have every part is used, or else the last that shows one of their names. Each pattern in `short` is a step, and someone takes the next one when another member has needed the same form. Someone with a single name gets just that name, so put the words of a greeting around the result and not in the pattern.

**Punctuation** goes with an absent part:

| Pattern | Without a middle name | Why |
|-|-|-|
| `{given} {middle:letter}. {family}` | Ada King | What touches a field goes with it. |
| `{family}, {middle} {given}` | King, Ada | One separator stays. A comma beats a space, which beats a hyphen. |
| `{given} ({middle}) {family}` | Ada King | Brackets and quotes stay only while they hold something. |
| `{family} {given} {middle}様` | King Ada様 | A word at the end is for the whole name. |

## What's proved
- Someone with a single name gets exactly that name, in every style and as their only short form.
- A `Name` doesn't keep the given and middle names that a preferred one replaces, so no pattern can show them. Only a person with no name is refused.
- The formal, informal and short patterns that are looked up for a person all have their fields in that person's stated order, or else in the default one. Choosing one of them and filling it in is only tested.
- Each member of a group gets one of their own forms, and is reported exactly when it reads the same as another member's. Those who clash get the same number, and other clashes get other numbers.
- Only a person's last form is ever reported, and they keep their first unless it reads the same as a form that someone else could have.
- `sort_order` lists each member once.

## What's only tested
- What counts as a blank part, and as reading the same. That ignores case, spacing, encoding and invisible characters, but not accents. Look-alike letters from different alphabets count as different.
- Reading patterns, choosing among them, and the forms that they make: punctuation, initials, spelling, and greeting by a preferred name.
- That short forms grow no further than they need to and don't depend on the group's order, which is compared with a slow model.
- The order of a sorted list.
