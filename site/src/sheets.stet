// Which of the page's dialogs is open.

pub type Sheet = book | help | link(Text)

pub var showing: Sheet? = none

pub fn show(sheet: Sheet) { @showing = sheet }
pub fn close() { @showing = none }
