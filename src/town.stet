// Invents a small town's switchboard on New Year's Eve, as a log like any other.
import random

const surnames: List<Text> = [
  "Abbott", "Bell", "Birtle", "Budd", "Catchpole", "Crumb", "Dimmock", "Dove", "Eames", "Fenn",
  "Gedge", "Gosling", "Hobb", "Ives", "Jessop", "Kettle", "Loam", "Marrow", "Moss", "Nettle",
  "Oakes", "Peabody", "Pym", "Rudge", "Sorrel", "Tansy", "Thrupp", "Usher", "Vetch", "Wick",
  "Yarrow", "Ash", "Bunce", "Chive", "Drake", "Frost", "Grubb", "Hale", "Noakes", "Plumb",
]

const women: List<Text> = [
  "Mabel", "Ida", "Winnie", "Agnes", "Flo", "Edith", "Olive", "Hattie", "Maud", "Elsie", "Vera",
  "Nell", "Dot", "Pearl", "Cissie", "Ada",
]

const men: List<Text> = [
  "Bert", "Cyril", "Alf", "Ned", "Percy", "Walter", "Sid", "Horace", "Lionel", "Tom", "Ernest",
  "Hugh",
]

const town_endings: List<Text> = ["Parva", "Green", "Magna", "Cross", "End", "St. Mary", "Bottom"]

// The three residents whom every town has. They come first, and take no part in the gossip.
const doctor = 0
const suitor = 1
const beloved = 2
const fixtures: List<Text> = ["Dr. Quill", "Mr. Finch", "Miss Lark"]

const suitor_tries = 11

// Times here are in seconds from midnight, so they're negative in the old year.
data InventedCall { at: Int, caller: Size, callee: Size, seconds: Int }

// Someone is about to ring round, and `calls` calls will come of it. A greeting that `is_relay`
// is mostly handed straight on.
data Errand { at: Int, caller: Size, calls: Int, is_relay: Bool }

// Nobody with an errand takes a call, since their next call would sprout from that one.
data Resident { name: Text, free_at: Int = -86_400, has_errand: Bool = false }

type Exchange {
  rng: random.Rng,
  residents: List<Resident>,
  errands: Heap<Errand> = Heap(),
  plugged: List<InventedCall> = [],
}

fn is_earlier(a: Errand, b: Errand) -> Bool { a.at < b.at }

fn pick(edit rng: random.Rng, names: [Text]) -> Text { names[rng.below(names.size)] }

// `is_formal` adds initials, for a town that has run short of names.
fn invent_name(edit rng: random.Rng, is_formal: Bool) -> Text {
  initial = Char('A' + u8(rng.below(26)))
  surname = if is_formal {
    "{initial}. {pick(edit rng, surnames)}"
  } else {
    pick(edit rng, surnames)
  }

  given = if rng.chance(0.5) { pick(edit rng, women) } else { pick(edit rng, men) }
  if is_formal { return "{given} {surname}" }
  match rng.below(14) {
    0..=1 => "Aunt {pick(edit rng, women)}"
    2 => "Uncle {pick(edit rng, men)}"
    3 => "Cousin {given}"
    4..=6 => "Mrs. {surname}"
    7..=8 => "Mr. {surname}"
    9 => "{pick(edit rng, ["Miss", "Nurse", "Major", "Rev.", "Granny", "Old"])} {surname}"
    else => "{given} {surname}"
  }
}

fn invent_residents(edit rng: random.Rng, count: Int) -> List<Resident> {
  var names = Set.of(fixtures + women.first_items(3).map(name => "Aunt {name}"))
  while names.size < count {
    if names.add(invent_name(edit rng, false)) or names.size < 200 { continue }
    name = invent_name(edit rng, true)
    if not names.add(name) { names.add("{name} of No. {names.size}") }
  }

  names.keys().map(name => Resident { name })
}

fn Exchange.is_aunt(self, person: Size) -> Bool { @residents[person].name.starts_with("Aunt ") }

fn Exchange.is_free(self, person: Size, at: Int) -> Bool {
  not @residents[person].has_errand and @residents[person].free_at <= at
}

fn Exchange.begin(edit self, errand: Errand) {
  if errand.calls == 0 { return }
  @residents[errand.caller].has_errand = true
  @errands.push(errand, is_earlier)
}

// Tries a few times for someone who's free, and may settle for someone who isn't.
fn Exchange.choose_callee(edit self, errand: Errand) -> Size {
  if @rng.chance(0.09) { return doctor }
  var callee = errand.caller, tries = 0
  while callee == errand.caller or (tries < 8 and not @is_free(callee, errand.at)) {
    // The first aunts come straight after the fixtures, and everyone rings them.
    choices = if @rng.chance(0.12) { 3 } else { @residents.size - fixtures.size }
    callee = fixtures.size + @rng.below(choices)
    tries += 1
  }

  callee
}

// How many of the `left` calls still to come are the callee's to make.
fn Exchange.handed_on(edit self, errand: Errand, callee: Size, left: Int) -> Int {
  if callee == doctor { return 0 }
  if @is_aunt(errand.caller) and @rng.chance(0.6) { return min(left, @rng.below(2)) }
  if not errand.is_relay { return @rng.between(left / 2, left) }
  if left > 12 and @rng.chance(0.12) { left - @rng.between(2, left / 4) } else { left }
}

fn Exchange.talk_length(edit self, callee: Size, is_last: Bool) -> Int {
  if callee == doctor { return @rng.between(6, 30) }
  if is_last and @rng.chance(0.6) { @rng.between(240, 1700) } else { @rng.between(25, 260) }
}

fn Exchange.plug(edit self, errand: Errand) {
  callee = @choose_callee(errand)
  is_answered = @is_free(callee, errand.at) and not @rng.chance(0.08)
  left = errand.calls - 1
  handed_on = if is_answered { @handed_on(errand, callee, left) } else { 0 }
  seconds = if is_answered { @talk_length(callee, left == 0) } else { 0 }
  @plugged.push(InventedCall { at: errand.at, caller: errand.caller, callee, seconds })

  end = errand.at + seconds
  @residents[errand.caller].has_errand = false
  @residents[errand.caller].free_at = end
  if is_answered { @residents[callee].free_at = end }
  @begin(Errand { ..errand, at: end + @rng.between(15, 60), calls: left - handed_on })
  @begin(Errand { ..errand, at: end + @rng.between(10, 50), caller: callee, calls: handed_on })
}

// Shares the calls among the last residents: one great greeting, and many lesser ones.
fn Exchange.start_greetings(edit self, calls: Int) {
  var left = calls, caller = @residents.size - 1
  while left > 0 {
    is_relay = left == calls
    share = if is_relay {
      min((calls * 2).ceil_div(5), 5 * calls.isqrt())
    } else if @rng.chance(0.35) {
      1
    } else {
      @rng.between(2, min(calls / 8, 2 * calls.isqrt()) + 2)
    }

    is_last_caller = caller == fixtures.size
    at = if is_relay { @rng.between(-1700, -480) } else { @rng.between(-450, 900) }
    errand = Errand {
      at,
      caller,
      calls: if is_last_caller { left } else { min(share, left) },
      is_relay,
    }

    @begin(errand)
    left -= errand.calls
    caller -= 1
  }
}

fn Exchange.court(edit self) {
  var at = @rng.between(-300, -60)
  for _ in 0..suitor_tries {
    @plugged.push(InventedCall { at, caller: suitor, callee: beloved, seconds: 0 })
    at += @rng.between(60, 330)
  }
}

fn timestamp(at: Int) -> Text {
  new_year = Moment.from_seconds(-1_356_998_400)  // The first moment of 1927.
  "{new_year + Duration.from_seconds(at)}".replace("T", " ").trim_suffix(".000Z")
}

// Returns a log of exactly `calls` calls. The same seed gives the same night.
pub fn invent_log(seed: Int, calls: Size) -> Text {
  var rng = random.new(seed)
  residents = invent_residents(edit rng, 10 + min(calls * 2 / 5, calls.isqrt() * 5))
  var exchange = Exchange { rng, residents }
  if calls >= 2 * suitor_tries { exchange.court() }
  exchange.start_greetings(calls - exchange.plugged.size)
  while exchange.errands.pop(is_earlier) is some(errand) { exchange.plug(errand) }

  var text = "time,caller,callee,seconds\n"
  for call in exchange.plugged.sorted_by(each => each.at) {
    (caller, callee) = (exchange.residents[call.caller], exchange.residents[call.callee])
    text.add("{timestamp(call.at)},{caller.name},{callee.name},{call.seconds}\n")
  }

  text
}

pub fn invent_town_name(seed: Int) -> Text {
  var rng = random.stream(seed, 1)
  "{pick(edit rng, surnames)} {pick(edit rng, town_endings)}"
}
