// Picks the rulebook that governs each issue in a case, when several books have their own rules for
// deferring to one another.

pub module

import ./book
import ./shelf

pub type Book = book.Book
pub type CirclePolicy = book.CirclePolicy
pub type Condition = book.Condition
pub type Facts = book.Facts
pub type Rule = book.Rule
pub type Scope = book.Scope
pub type Shelf = shelf.Shelf
pub type ShelfError = shelf.ShelfError
pub type Target = book.Target
