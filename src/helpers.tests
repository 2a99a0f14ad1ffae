// What the scenes share. A scene starts on Monday 2027-03-01, just after 09:00 UTC.
import time
import server/scenarios { TestClient }
import ./rows { DerbyDetails }
import ./setup

// A time in March 2027, such as "01T09:00".
pub fn march(day_and_time: Str) -> Moment {
  time.parse("2027-03-{day_and_time}:00Z") else panic("that isn't a time")
}

// Fishing is already on when a scene starts, and ends nine hours later.
pub fn spring_derby() -> DerbyDetails {
  DerbyDetails {
    name: "Spring Derby",
    water: "Loon Lake",
    starts: march("01T06:00"),
    ends: march("01T18:00"),
  }
}

pub fn start_derby(organizer: TestClient) -> Text {
  organizer.send(Server.setup.create(spring_derby()))
}
