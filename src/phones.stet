// Makes one log from the family's phones.
import csv
import printf
import time
import ./clock { FormCheck }
import ./exports { SeenCall }
import ./hiding
import ./log { Person }
import ./pairing
import ./people { Label, Listing, People }
import ./sheet { Mistake, Sheet }

// This is the same by whatever path or link a file is reached.
pub data FileId { device: Int, inode: Int }

pub data File { name: Text, bytes: List<u8> }
data Phone { owner: Label, file_id: FileId, export: File }

// The positions of two phones that have the same file.
data Repeat { earlier: Size, later: Size }

// The phones are in the order of their options. A repeat is only noted as they're added, since
// other faults are to be reported before it.
pub type Family { phones: List<Phone>, first_repeat: Repeat? }
  claim if @first_repeat is none { have_separate_files(@phones) }

spec fn have_separate_files(phones: [Phone]) -> Bool {
  every at in 0..phones.size, earlier in 0..at { phones[earlier].file_id != phones[at].file_id }
}

pub fn Family.new() -> Family { Family { phones: [], first_repeat: none } }

// A file that an earlier phone has isn't read again, since a named pipe would wait forever.
pub fn Family.add<E>(edit self, owner: Label, file_id: FileId, read_export: fn() -> File fails E) {
  claim if succeeds {
    @phones.size == (old @phones).size + 1
      and @phones[@phones.size - 1].file_id == file_id
      and every at, phone in old @phones { @phones[at].file_id == phone.file_id }
  }

  if @phones.find_where(phone => phone.file_id == file_id) is some(earlier) {
    if @first_repeat is none { @first_repeat = Repeat { earlier, later: @phones.size } }
    @phones.push(Phone { ..@phones[earlier], owner })
  } else {
    export = read_export()
    @phones.push(Phone { owner, file_id, export })
  }
}

pub type Refusal = bad_file(Text, Mistake) | two_phones(Text) | same_file(Text, Text)

// Each warning, and `counts`, is one line for standard error, and is safe to show on a terminal.
pub data Merged { log: Text, warnings: List<Text>, counts: Text }

// Reads a file, and puts its name on its mistake or its warnings.
fn File.read<T: Owned>(
  self,
  edit warnings: List<Text>,
  parse: fn(Str) -> Sheet<T> fails Mistake,
) -> List<T> {
  file = parse(sheet.decode(@bytes)) catch mistake { fail Refusal.bad_file(@name, mistake) }
  name = printf.replace_control_chars(@name)
  for warning in file.warnings { warnings.push("{name}: {warning}") }
  take file.rows
}

// Returns whose each phone is. No person and no file may come twice.
fn Family.identify_owners(self, edit everyone: People) -> List<Person> {
  claim if succeeds { have_separate_files(@phones) }

  owners = @phones.map(phone => everyone.meet(phone.owner))
  for at, owner in owners {
    if owners[..at].has(owner) { fail Refusal.two_phones(everyone.name(owner)) }
  }

  if @first_repeat is some(repeat) {
    (first, second) = (owners[repeat.earlier], owners[repeat.later])
    fail Refusal.same_file(everyone.name(first), everyone.name(second))
  }

  owners
}

// Returns every phone's rows, in order of time. The sort is stable, so rows at the same time go by
// their phones, and then by each phone's order.
fn Family.read_exports(
  self,
  owners: [Person],
  edit everyone: People,
  edit warnings: List<Text>,
) -> List<SeenCall> {
  var rows = List<SeenCall>(), form = FormCheck {}
  for at, phone in @phones {
    rows.append(
      phone.export.read(
        edit warnings,
        text => exports.read(text, owners[at], edit everyone, edit form),
      )
    )
  }

  rows.sort_by_int(row => row.order())
  rows
}

// What became of the rows.
data Sifted { calls: List<SeenCall> = [], seen_twice: Size = 0, other_nights: Size = 0 }

fn Sifted.counts(self, rows: Int) -> Text {
  "rows {rows}, calls {@calls.size}, seen twice {@seen_twice}, other nights {@other_nights}"
}

spec type Fate = cord | seen_twice | other_night

spec fn has_fate(
  rows: [SeenCall],
  partners: [Size?],
  night: time.Date?,
  id: Int,
  fate: Fate,
) -> Bool {
  row = rows.get(id) else return false
  is_dropped = row.is_outgoing and partners.get(id) is some(some(_))
  is_wanted = if night is some(date) { row.at.is_on_night_of(date) } else { true }
  match fate {
    :cord => not is_dropped and is_wanted
    :seen_twice => is_dropped
    :other_night => not is_dropped and not is_wanted
  }
}

// Those of the first `count` rows that have this fate, in order.
spec fn with_fate(
  rows: [SeenCall],
  partners: [Size?],
  night: time.Date?,
  count: Int,
  fate: Fate,
) -> [SeenCall] {
  range_list(0, count)
    .filter(id => has_fate(rows, partners, night, id, fate))
    .filter_map(id => rows.get(id))
}

// A pair's incoming row is the one that's kept, since voicemail looks answered to the caller.
fn sift(rows: [SeenCall], partners: [Size?], night: time.Date?) -> Sifted {
  proved require pairing.are_sound(rows, partners)
  claim result.calls.size + result.seen_twice + result.other_nights == rows.size
  claim result.calls == with_fate(rows, partners, night, rows.size, :cord)
  claim result.seen_twice == with_fate(rows, partners, night, rows.size, :seen_twice).size
  claim result.other_nights == with_fate(rows, partners, night, rows.size, :other_night).size

  // Pairing loses no call. A row that's left out has another that stands for it.
  claim if night is none {
    every id in 0..rows.size {
      result.calls.has(rows[id])
        or (partners[id] is some(other)
          and pairing.are_one_call(rows[id], rows[other])
          and result.calls.has(rows[other]))
    }
  }

  var sifted = Sifted {}
  for id, row in rows {
    invariant sifted.seen_twice == with_fate(rows, partners, night, id, :seen_twice).size
    invariant sifted.other_nights == with_fate(rows, partners, night, id, :other_night).size

    if row.is_outgoing and partners[id] is not none {
      sifted.seen_twice += 1
    } else if night is some(date) and not row.at.is_on_night_of(date) {
      sifted.other_nights += 1
    } else {
      sifted.calls.push(row)
    }
  }

  sifted
}

// Only the people in these calls are renamed, in the order in which the log first names them.
fn rename_hidden_people(calls: [SeenCall], edit everyone: People) {
  var seen = Set<Person>()
  for call in calls { seen.extend([call.caller, call.callee]) }
  cast = seen.keys()
  shown = hiding.hide_numbers(cast.map(person => "{everyone.name(person)}"))
  for at, person in cast { everyone.rename(person, shown[at]) }
}

fn write_log(calls: [SeenCall], everyone: People) -> Text {
  var text = "time,caller,callee,seconds\n"
  for call in calls {
    cells: [Text; 4] = [
      call.time,
      everyone.name(call.caller),
      everyone.name(call.callee),
      "{call.seconds}",
    ]
    csv.add_exact_row(edit text, cells, ',', :lf)
  }

  text
}

// The steps are in the order in which their faults are reported.
pub fn merge(family: Family, book: File?, night: time.Date?, hides_numbers: Bool) -> Merged {
  // One file is never read as two people's phones.
  claim if succeeds { have_separate_files(family.phones) }

  var warnings = List<Text>(), listings = List<Listing>()
  if book is some(file) { listings = file.read(edit warnings, people.read_book) }

  var everyone = People(family.phones.map(phone => phone.owner), listings)
  owners = family.identify_owners(edit everyone)
  rows = family.read_exports(owners, edit everyone, edit warnings)
  sifted = sift(rows, pairing.find_partners(rows), night)
  if hides_numbers { rename_hidden_people(sifted.calls, edit everyone) }
  Merged { log: write_log(sifted.calls, everyone), warnings, counts: sifted.counts(rows.size) }
}
