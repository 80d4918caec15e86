// The page's sections, and which of them is showing.
pub table Section | label: Str {
  board           | "Board"
  features        | "Features"
  customers       | "Customers"
  pace            | "Pace"
}

pub var current = Section.board

pub fn show(section: Section) { @current = section }
