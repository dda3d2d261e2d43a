// Pans a row of braille cells across a document, follows the caret, and maps the buttons above the
// cells back to the text.

pub module

must only panic explicitly

part dots

import ./document

pub type Span = document.Span
pub type Cell = document.Cell
pub type Word = document.Word
pub type Document = document.Document
pub type BadLink = document.BadLink
