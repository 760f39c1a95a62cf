// Agreements and sheets for the other tests.
import ./agreement { Agreement }
import ./calendar { Day }
import ./sheet { Cell, Count, Sheet }

pub type Near = Int where 0 <= it <= 24

// Most generated counts should be in or around the limits of `small_crew`.
pub type DrawnCell = absent | near(Near) | any_count(Count)
pub type DrawnRow = away | working(DrawnCell, DrawnCell, DrawnCell) | steady(Near, Near, Near)
pub type DrawnSheet { rows: [DrawnRow; 3] }

pub fn small_crew() -> Agreement {
  agreement.parse("periods: 3\nchange: 3\nshearer: A 5..20\nshearer: B 0..12\nshearer: C 7..7")
}

fn cell_of(drawn: DrawnCell) -> Cell {
  match drawn {
    :absent => :absent
    :near(count) => :sheared(count)
    :any_count(count) => :sheared(count)
  }
}

fn row_of(drawn: DrawnRow) -> List<Cell> {
  match drawn {
    :away => [:absent, :absent, :absent]
    :working(a, b, c) => [cell_of(a), cell_of(b), cell_of(c)]
    :steady(a, b, c) => [:sheared(a), :sheared(b), :sheared(c)]
  }
}

pub fn DrawnSheet.sheet(self) -> Sheet { Sheet { rows: @rows.map(row => row_of(row)) } }

pub fn dated_crew() -> Agreement {
  Agreement { ..small_crew(), start: calendar.parse_start("2027-01-04") }
}

pub fn DrawnSheet.on(self, day: Day) -> Sheet { Sheet { ..@sheet(), day } }
