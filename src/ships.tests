// Writes a small ship's files from their rows, so that a test only gives the rows that it's about.
import ./audit { Audit, Files }
import ./crew { Crew }
import ./logbook { Logbook }
import ./sheets

// Unless a test says otherwise, it's one day of a master whose sheet is in order.
pub data Ship {
  crew: Text = "Ana,master,,",
  sheets: Text = "Ana,2027-03-01,00:00-10:00",
  log: Text = "2027-03-01 10:00,2027-03-01 11:00,mooring",
  needs: Text = "mooring,master,1",
  limits: Text = "24h,10h",
  log_header: Text = "start,end,event",
  limits_header: Text = "window,min_rest",
}

// Gives each of these people a sheet for each of the first days of March, all with the same rest.
pub fn sheets_for(names: [Str], days: Size, rest: Str = "00:00-10:00") -> Text {
  names.flat_map(name => List.filled_by(days, day => "{name},2027-03-0{day + 1},{rest}\n")).join("")
}

pub fn Ship.files(self) -> Files {
  Files {
    crew: "name,roles,joined,left\n{@crew}",
    sheets: "name,date,rest\n{@sheets}",
    log: "{@log_header}\n{@log}",
    needs: "operation,role,count\n{@needs}",
    limits: "{@limits_header}\n{@limits}",
  }
}

pub fn Ship.audit(self) -> Audit { Audit.of(@files()) }

// This only reads the log, the crew and their sheets, so it's much quicker than an audit.
pub fn Ship.read(self) -> (Logbook, Crew) {
  files = @files()
  log = logbook.read(files.needs, files.log)
  var listed = crew.read(files.crew, log)
  _ = sheets.read(files.sheets, edit listed.members, log.clock)
  (log, listed)
}
