// Shares a display's cells between the status and the text.

pub type Side = left | right

pub data Layout { width: Size, status_cells: Size, status_side: Side } where status_cells < width

// What one of the display's cells is used for, and its index among the cells with that use.
pub type Slot = status(Size) | text(Size)

pub fn Layout.text_cells(self) -> Size { @width - @status_cells }

pub fn Layout.slot(self, column: Size) -> Slot {
  require column < @width
  claim match result {
    :status(index) => index < @status_cells and column == @first_status_column() + index
    :text(index) => index < @text_cells() and column == @first_text_column() + index
  }

  match @status_side {
    :left => if column < @status_cells { :status(column) } else { :text(column - @status_cells) }
    :right => if column < @text_cells() { :text(column) } else { :status(column - @text_cells()) }
  }
}

pub spec fn Layout.first_status_column(self) -> Int {
  if @status_side == :left { 0 } else { @width - @status_cells }
}

pub spec fn Layout.first_text_column(self) -> Int {
  if @status_side == :left { @status_cells } else { 0 }
}
