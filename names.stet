// Formats people's names for greeting, listing and sorting, by patterns that the caller supplies.

pub module

import ./person

pub type Person = person.Person
pub type Order = person.Order
pub type Name = person.Name
pub type NoName = person.NoName
