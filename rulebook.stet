// Picks the rulebook that governs each issue in a case, when several books have their own rules for
// deferring to one another.

pub module

import ./book

pub type Book = book.Book
pub type Condition = book.Condition
pub type Facts = book.Facts
pub type Rule = book.Rule
pub type Scope = book.Scope
pub type Target = book.Target
