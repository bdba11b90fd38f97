// Logs for the tests of several modules.
import ./log { Log }

pub table Resident | kind: Str? | title: Str {
  mabel            | "aunts"    | "Aunt Mabel"
  ida              | "aunts"    | "Aunt Ida"
  quill            | "doctors"  | "Dr. Quill"
  sharp            | "doctors"  | "Doctor Sharp"
  finch            | none       | "Mr. Finch"
  tom              | none       | "Tom & <Sons>"
  long             | none       | "The Dowager Marchioness of Wolverhampton-under-Wychwood"
}

// Minutes after eleven at night. There are few enough that calls often tie.
pub type Minute = Int where 0 <= it < 120

pub type Repeats = Int where 1 <= it <= 8
pub type Length = unanswered | talked(u16)

// A row of a log, which may be written several times, as it takes to make asparagus.
pub data Row {
  minute: Minute,
  caller: Resident,
  callee: Resident,
  length: Length,
  repeats: Repeats?,
}

pub fn Row.seconds(self) -> Int {
  if @length is :talked(seconds) { seconds } else { 0 }
}

pub fn written_out(rows: [Row]) -> List<Row> {
  rows.flat_map(row => List.filled((row.repeats else 1), row))
}

pub fn night_of(rows: [Row]) -> Log {
  night(
    written_out(rows)
      .map(row => {
        time = "{(23 + row.minute / 60) % 24}:{(row.minute % 60).zero_pad(2)}"
        "{time},{row.caller.title},{row.callee.title},{row.seconds()}\n"
      })
      .join("")
  )
}

// Reads rows of time, caller, callee and seconds.
pub fn night(rows: Str) -> Log {
  log.read("time,caller,callee,seconds\n{rows}") catch e { panic("{e.problem}") }
}
