// Fetches consecutive pages of a player's score, one at a time, though datagrams are lost, repeated
// and reordered.

pub const page_beats = 16

// A `score` costs a quarter of a second's quota, so asking much more often would hold up notes.
const request_interval = 500ms

pub type Pages {
  beat: Int,                        // where the next page begins
  wanted: Int = 0,                  // how many pages are still awaited
  asked_at: MonotonicTime? = none,  // for any page, so that one's answers come before the next's
  row_count: Int = 0,
  rows: Map<Int, Text> = Map(),  // those of the next page that have come
}

pub fn Pages.new(first_beat: Int) -> Pages { Pages { beat: first_beat } }

pub fn Pages.want_another(edit self) { @wanted += 1 }

pub fn Pages.is_waiting(self) -> Bool { @wanted > 0 }

// Returns the line to send now, if one is due.
pub fn Pages.next_request(edit self, now: MonotonicTime) -> Text? {
  if not @is_waiting() { return none }
  if @asked_at is some(time) and now - time < request_interval { return none }
  @asked_at = now
  "score {@beat}"
}

// Takes a line from the relay. Returns the rows of the next page, if that line completes it.
pub fn Pages.collect(edit self, line: Str) -> List<Text>? {
  ["score", row_word, count_word, ..] = line.words().list()[..] else return none
  (row, row_count) = (try row_word.to_int(), try count_word.to_int())
  text = line.trim_prefix("score {row} {row_count} ")

  // A row that disagrees with the others is of another page, or this one has changed.
  if row_count != @row_count or (@rows.get(row) is some(other) and other != text) {
    @rows.clear()
    @row_count = row_count
  }

  // Only the ruler says which page it is, so a row that comes before it may be an earlier page's.
  is_of_page = if row == 1 { text.words().get(1)?.to_int() == @beat } else { @rows.has(1) }
  if not is_of_page { return none }
  @rows[row] = text
  if @rows.size < row_count { return none }
  rows = replace(edit @rows, Map())
  @beat += page_beats
  @wanted -= 1
  rows.keys().sorted().map(number => rows[number])
}
