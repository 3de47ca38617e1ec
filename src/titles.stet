// Finds the level's column and the flow's by their titles, for both gaugings and records.

// A level isn't a volume per minute, so in its title even that "min" is taken for a minimum.
pub fn level_column(header: [Text]) -> Size? {
  only_column(
    header,
    title => title.is_reading_of(["level", "stage", "stage height"]) and not title.has(:minutes),
  )
}

pub fn flow_column(header: [Text]) -> Size? {
  only_column(header, title => title.is_reading_of(["flow", "flow rate", "discharge"]))
}

fn only_column(header: [Text], is_wanted: fn(Title) -> Bool) -> Size? {
  var found: Size? = none
  for column, written in header {
    if not is_wanted(Title.of(written)) { continue }
    if found is not none { return none }
    found = column
  }

  found
}

// A title is taken apart into words, and each bracket is a word by itself.
type Title { words: List<Word> }
type Word { text: Text, role: Role }
type Role = bracketed | minutes | summary | unit | other

const word_separators = ascii_set(" \t\r\n_-.,:/")

fn Title.of(written: Str) -> Title {
  plain = written.trim().lower_ascii().replace("\u{a0}", " ").replace("s-1", "s")
  spaced = plain.replace("[", "(").replace("]", ")").replace("(", " ( ").replace(")", " ) ")
  var words = List<Word>(), open_brackets = 0, follows_volume = false
  for text in spaced.split_in(word_separators) {
    if text.is_empty() { continue }
    words.push(Word {
      text,
      role: if open_brackets > 0 { :bracketed } else { role_of(text, follows_volume) },
    })

    match text {
      "(" => open_brackets += 1
      ")" => open_brackets -= 1
      "per" => {}
      else => follows_volume = is_volume(text)
    }
  }

  Title { words }
}

// "min" is minutes after a volume, as in "flow l per min", and otherwise it's a minimum.
fn role_of(word: Str, follows_volume: Bool) -> Role {
  match word {
    "min" if follows_volume => :minutes
    "min" | "max" | "mean" => :summary
    else => if is_volume(word) or other_units.words().has(word) { :unit } else { :other }
  }
}

fn Title.has(self, role: Role) -> Bool { @words.any(word => word.role == role) }

fn Title.is_reading_of(self, names: [Str]) -> Bool { names.has(@name()) and not @has(:summary) }

// Both "flow (gallons a day)" and "flow_m3s" are "flow", but "flow area" is something else.
fn Title.name(self) -> Text {
  var end = @words.find_where(word => word.text == "(") else @words.size
  while end > 0 and @words[end - 1].role is :unit | :minutes { end -= 1 }
  @words[..end].map(word => word.text).join(" ")
}

// In an older encoding, the ³ is read as U+FFFD.
fn is_volume(word: Str) -> Bool {
  "m3 m³ m\u{fffd} m^3 ft3 ft³ ft\u{fffd} ft^3 l ml".words().has(word)
}

const other_units = """
  in per m cm mm ft meters metres feet inches aod asl maod masl
  s sec h hr d day m3s ls lps cms cfs cumecs cusecs gpm mgd
  """
