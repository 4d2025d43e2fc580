// The list of each broker's unaccepted quotes, open or lapsed, across its policies. It's in order
// of id, and those come from `tx.new_id()`, so that's the order in which the quotes were given.
part of book

pub fn Book.unaccepted_changes(self, broker: Broker) -> Int { @unaccepted_total(broker.id) }

fn Book.unaccepted_total(self, owner: Str) -> Int { @unaccepted_totals.get(owner) else 0 }

fn Book.list(edit self, owner: Str, number: Str, id: Str, changes: Size) {
  @unaccepted.insert((owner, id, number), changes)
  @unaccepted_totals.put(owner, @unaccepted_total(owner) + changes)
}

fn Book.unlist(edit self, owner: Str, number: Str, id: Str) {
  changes = @unaccepted.get((owner, id, number)) else panic("every unaccepted quote is listed")
  @unaccepted.remove((owner, id, number))
  @unaccepted_totals.put(owner, @unaccepted_total(owner) - changes)
}

// Returns what the list should have for this quote, which is none if it's accepted or not there.
fn Book.changes_to_list(self, owner: Str, number: Str, id: Str) -> Size? {
  (nth, changes) = try @quotes.read((owner, number, id), issued => {
    (issued.endorsement, issued.quote.lines.size)
  })

  if @is_endorsement(owner, number, nth, id) { none } else { changes }
}

fn Book.is_endorsement(self, owner: Str, number: Str, nth: Int, id: Str) -> Bool {
  @endorsements.get((owner, number, nth)) is some(endorsement) and endorsement.quote_id == id
}

// Some of the quotes, which are few enough for one change.
pub type Batch = store.Range<(Text, Text, Text)>

// The first release kept no list. If any quote is missing from it, this returns them all in
// batches for `list_saved_quotes`.
pub fn Book.batches_to_list(self) -> List<Batch> {
  if @quotes.size() == @endorsements.size() + @unaccepted.size() { return [] }
  @quotes.split(:all, 1_000)
}

// A start may be cut short, so this skips those that are listed already.
pub fn Book.list_saved_quotes(edit self, batch: Batch) {
  for (owner, number, id) in @quotes.keys_in(batch) {
    if @unaccepted.has((owner, id, number)) { continue }
    if @changes_to_list(owner, number, id) is some(changes) { @list(owner, number, id, changes) }
  }
}
