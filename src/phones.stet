// Makes one log from the family's phones.
import csv
import printf
import time
import ./clock { Stamp }
import ./exports { Entry }
import ./pairing
import ./people { Label, Listing, People }
import ./sheet { BadLog, Sheet }

pub data File { name: Text, bytes: List<u8> }
pub data Phone { owner: Label, export: File }

pub type Refusal = bad_file(Text, BadLog) | two_phones(Text)

// Each note is one line for standard error, and is safe to show on a terminal.
pub data Merged { log: Text, notes: List<Text> }

// Reads a file, and puts its name on its mistake or its warnings.
fn File.read<T: Owned>(
  self,
  edit warnings: List<Text>,
  parse: fn(Str) -> Sheet<T> fails BadLog,
) -> List<T> {
  file = parse(sheet.decode(@bytes)) catch bad { fail Refusal.bad_file(@name, bad) }
  name = printf.replace_control_chars(@name)
  for warning in file.warnings { warnings.push("{name}: {warning}") }
  take file.rows
}

// What became of the rows.
data Sifted { calls: List<Entry> = [], seen_twice: Size = 0, other_nights: Size = 0 }

// A pair's incoming row is the one that's kept, since voicemail looks answered to the caller.
fn sift(rows: [Entry], partners: [Size?], night: time.Date?) -> Sifted {
  var sifted = Sifted {}
  for id, row in rows {
    if row.is_outgoing and partners[id] is not none {
      sifted.seen_twice += 1
    } else if night is some(date) and not row.at.is_on_night_of(date) {
      sifted.other_nights += 1
    } else {
      sifted.calls.push(row)
    }
  }

  sifted
}

fn write_log(calls: [Entry], everyone: People) -> Text {
  var text = "time,caller,callee,seconds\n"
  for call in calls {
    cells: [Text; 4] = [
      call.time,
      everyone.name(call.caller),
      everyone.name(call.callee),
      "{call.seconds}",
    ]
    csv.add_exact_row(edit text, cells, ',', :lf)
  }

  text
}

pub fn merge(phones: [Phone], book: File?, night: time.Date?) -> Merged {
  var notes = List<Text>(), listings = List<Listing>()
  if book is some(file) { listings = file.read(edit notes, people.read_book) }

  var everyone = People(phones.map(phone => phone.owner), listings)
  owners = phones.map(phone => everyone.meet(phone.owner))
  for at, owner in owners {
    if owners[..at].has(owner) { fail Refusal.two_phones(everyone.name(owner)) }
  }

  var rows = List<Entry>(), first: Stamp? = none
  for at, phone in phones {
    rows.append(
      phone.export.read(
        edit notes,
        text => exports.read(text, owners[at], edit everyone, edit first),
      )
    )
  }

  // The sort is stable, so rows at the same time go by their phones, and then by each phone's
  // order.
  rows.sort_by_int(row => row.order())
  Sifted { calls, seen_twice, other_nights } = sift(rows, pairing.find_partners(rows), night)
  notes.push(
    "rows {rows.size}, calls {calls.size}, seen twice {seen_twice}, other nights {other_nights}"
  )

  Merged { log: write_log(calls, everyone), notes }
}
