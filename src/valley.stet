// The six villages, and the fifteen links along which wires can be strung between them.

// Each village has one exchange. Their initials differ, so that one letter names a village.
pub table Village | title: Str | initial: Str | households: Int {
  ashby           | "Ashby"    | "A"          | 60
  bramley         | "Bramley"  | "B"          | 40
  coldwell        | "Coldwell" | "C"          | 70
  dunmere         | "Dunmere"  | "D"          | 50
  elmstead        | "Elmstead" | "E"          | 45
  foxley          | "Foxley"   | "F"          | 35
}

// A link has no direction: calls both ways share its circuits.
pub table Link | one: Village | other: Village | miles: Int {
  ab           | :ashby       | :bramley       | 3
  ac           | :ashby       | :coldwell      | 4
  ad           | :ashby       | :dunmere       | 6
  ae           | :ashby       | :elmstead      | 7
  af           | :ashby       | :foxley        | 5
  bc           | :bramley     | :coldwell      | 3
  bd           | :bramley     | :dunmere       | 4
  be           | :bramley     | :elmstead      | 6
  bf           | :bramley     | :foxley        | 6
  cd           | :coldwell    | :dunmere       | 3
  ce           | :coldwell    | :elmstead      | 3
  cf           | :coldwell    | :foxley        | 4
  de           | :dunmere     | :elmstead      | 4
  df           | :dunmere     | :foxley        | 6
  ef           | :elmstead    | :foxley        | 4
}

pub const village_count = 6
pub const link_count = 15

// Finds the village whose name begins with this word, in either case.
pub fn Village.named(word: Str) -> Village? {
  if word.is_empty() { return none }
  start = word.lower_ascii()
  Village.all.first_where(village => village.name.starts_with(start))
}

pub fn Link.joins(self, a: Village, b: Village) -> Bool {
  (@one == a and @other == b) or (@one == b and @other == a)
}

pub fn Link.between(a: Village, b: Village) -> Link {
  require a != b
  claim result.joins(a, b)

  Link.all.first_where(link => link.joins(a, b)) else panic("every two villages have a link")
}

pub fn Link.title(self) -> Text { "{@one.title}-{@other.title}" }
