// The organization chart: who builds each mirror, and who its news passes through.

pub table Rank | title: Str {
  supervisor   | "Bay supervisor"
  head         | "Head of wing"
  deputy       | "Deputy director"
}

pub table Manager | first_name: Str | last_name: Str | rank: Rank  | post: Str {
  odile           | "Odile"         | "Marsh"        | :supervisor | "Bay 1"
  tomas           | "Tomas"         | "Reyk"         | :supervisor | "Bay 2"
  nkechi          | "Nkechi"        | "Obi"          | :supervisor | "Bay 3"
  walt            | "Walt"          | "Dunmore"      | :supervisor | "Bay 4"
  suki            | "Suki"          | "Harada"       | :supervisor | "Bay 5"
  rafiq           | "Rafiq"         | "Noor"         | :supervisor | "Bay 6"
  ingrid          | "Ingrid"        | "Solberg"      | :head       | "East wing"
  desmond         | "Desmond"       | "Achebe"       | :head       | "South wing"
  pilar           | "Pilar"         | "Quesada"      | :head       | "West wing"
  conrad          | "Conrad"        | "Fairweather"  | :deputy     | "Deputy director"
}

pub const deputy = Manager.conrad

pub fn Manager.full_name(self) -> Text { "{@first_name} {@last_name}" }

// The A mirrors make the inner ring. In the outer ring, B is at a corner and C is along a side.
pub type Ring = inner | corner | side

// A bay builds one sixth of the telescope, and the bays are numbered clockwise from the top.
pub table Mirror | label: Str | bay: Int | ring: Ring | supervisor: Manager | head: Manager
    | engineer: Str {
  a1 | "A1" | 1 | :inner  | :odile  | :ingrid  | "Mina"
  b1 | "B1" | 1 | :corner | :odile  | :ingrid  | "Joss"
  c1 | "C1" | 1 | :side   | :odile  | :ingrid  | "Teodor"
  a2 | "A2" | 2 | :inner  | :tomas  | :ingrid  | "Bea"
  b2 | "B2" | 2 | :corner | :tomas  | :ingrid  | "Kwame"
  c2 | "C2" | 2 | :side   | :tomas  | :ingrid  | "Lotte"
  a3 | "A3" | 3 | :inner  | :nkechi | :desmond | "Arjun"
  b3 | "B3" | 3 | :corner | :nkechi | :desmond | "Fern"
  c3 | "C3" | 3 | :side   | :nkechi | :desmond | "Yusuf"
  a4 | "A4" | 4 | :inner  | :walt   | :desmond | "Sanne"
  b4 | "B4" | 4 | :corner | :walt   | :desmond | "Emil"
  c4 | "C4" | 4 | :side   | :walt   | :desmond | "Wren"
  a5 | "A5" | 5 | :inner  | :suki   | :pilar   | "Hana"
  b5 | "B5" | 5 | :corner | :suki   | :pilar   | "Otis"
  c5 | "C5" | 5 | :side   | :suki   | :pilar   | "Zadie"
  a6 | "A6" | 6 | :inner  | :rafiq  | :pilar   | "Lars"
  b6 | "B6" | 6 | :corner | :rafiq  | :pilar   | "Imani"
  c6 | "C6" | 6 | :side   | :rafiq  | :pilar   | "Gus"
}

// Every mirror's news climbs through one manager of each rank.
claim every mirror: Mirror {
  mirror.supervisor.rank == :supervisor and mirror.head.rank == :head and deputy.rank == :deputy
}

pub fn Mirror.manager(self, rank: Rank) -> Manager {
  match rank {
    :supervisor => @supervisor
    :head => @head
    :deputy => deputy
  }
}

pub fn Manager.answers_for(self, mirror: Mirror) -> Bool { mirror.manager(@rank) == self }

pub fn Manager.mirrors(self) -> List<Mirror> { Mirror.all.filter(mirror => @answers_for(mirror)) }

pub fn managers_of_rank(rank: Rank) -> List<Manager> {
  Manager.all.filter(manager => manager.rank == rank)
}

// The supervisors whose reports go to this manager, directly or not.
pub fn Manager.supervisors(self) -> List<Manager> {
  managers_of_rank(:supervisor).filter(other => other.mirrors().all(it => @answers_for(it)))
}
