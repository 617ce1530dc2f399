// Where the land is. Everything beyond the map is open sea.
import ./grid { Area, Cell, Grid }

// The height of the wave that a shore sends back, as a share of one that meets it head on.
pub type Reflection = F64 where 0.0 <= it <= 1.0

pub data Shore { mark: Char, reflection: Reflection }

pub data Chart { shores: Grid<Shore?> }

pub fn Chart.area(self) -> Area { @shores.area }

pub fn Chart.shore_at(self, cell: Cell) -> Shore? {
  if @area().has(cell) { @shores.at(cell) } else { none }
}

pub fn Chart.is_water(self, cell: Cell) -> Bool { @shore_at(cell) is none }

// For two water cells that touch: they only share a corner, and both other cells at it are land.
pub fn Chart.has_land_between(self, a: Cell, b: Cell) -> Bool {
  not @is_water(Cell { ..a, row: b.row }) and not @is_water(Cell { ..b, row: a.row })
}
