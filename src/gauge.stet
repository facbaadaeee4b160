// The sizes that a cable's cores come in.

pub type SquareMillimeters = Decimal(2)
pub type Amps = Decimal(2)
pub type Fuse = Amps where 0 < it <= 54

pub table Gauge | area: SquareMillimeters | largest_fuse: Amps {
  mm0_75        | 0.75                    | 6
  mm1           | 1                       | 8
  mm1_5         | 1.5                     | 12
  mm2_5         | 2.5                     | 17
  mm4           | 4                       | 22
  mm6           | 6                       | 29
  mm10          | 10                      | 40
  mm16          | 16                      | 54
}

pub fn Gauge.label(self) -> Text { @area.text().without_trailing_zeros() }

pub fn Gauge.parse(word: Str) -> Gauge? {
  area = try SquareMillimeters.read(word)
  Gauge.all.first_where(gauge => gauge.area == area)
}

// The sizes that may be chosen behind this fuse, from the thinnest up.
pub fn offered_for(fuse: Fuse) -> List<Gauge> {
  Gauge.all.filter(gauge => gauge.area >= 1.5 and fuse <= gauge.largest_fuse)
}
