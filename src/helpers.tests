// What the scenes share. A scene starts on Monday 2027-03-01, just after 09:00 UTC.
import time
import server/scenarios { TestClient }
import ../share/lengths { Length }
import ../share/scoring { Sizes }
import ./account { joined }
import ./rows { DerbyDetails, Shape, SpeciesDetails }
import ./setup
import ./species
import ./entries
import ./derbies

// A time in March 2027, such as "01T09:00".
pub fn march(day_and_time: Str) -> Moment {
  time.parse("2027-03-{day_and_time}:00Z") else panic("that isn't a time")
}

// Fishing is already on when a scene starts, and ends nine hours later.
pub fn spring_derby() -> DerbyDetails {
  DerbyDetails {
    name: "Spring Derby",
    water: "Loon Lake",
    starts: march("01T06:00"),
    ends: march("01T18:00"),
  }
}

pub fn start_derby(organizer: TestClient) -> Text {
  organizer.send(Server.setup.create(spring_derby()))
}

pub fn kind(name: Str, minimum: Length, trophy: Length, shape: Shape = :bass) -> SpeciesDetails {
  SpeciesDetails { name, shape, sizes: Sizes { minimum, trophy } }
}

// Starts a derby in which an inch of bass is 5 points, of pike 2.5, of perch 8 and of trout 4.
pub fn stocked_derby(organizer: TestClient) -> Text {
  derby_id = start_derby(organizer)
  local_species = [
    kind("Bass", 12, 20),
    kind("Pike", 24, 40, shape: :pike),
    kind("Perch", 7, 12.5, shape: :perch),
    kind("Trout", 10, 25, shape: :trout),
  ]

  for listed in local_species { organizer.send(Server.species.add(derby_id, listed)) }
  derby_id
}

// Someone who has entered a derby.
pub data Entrant { client: TestClient, id: Text, derby_id: Text }

pub fn entrant(derby_id: Str, name: Str) -> Entrant { enter(joined(name), derby_id) }

pub fn enter(take client: TestClient, derby_id: Str) -> Entrant {
  client.send(Server.entries.enter(derby_id))
  id = copy client.send(Server.derbies.one(derby_id)).my_id
  Entrant { client, id, derby_id }
}
