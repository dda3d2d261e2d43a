// Pans a row of braille cells across a document, follows the caret, and maps the buttons above the
// cells back to the text.

pub module

must only panic explicitly

part dots
