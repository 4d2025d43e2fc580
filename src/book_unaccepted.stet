// The list of each broker's unaccepted quotes, open or lapsed, across its policies. It's in order
// of id, and those come from `tx.new_id()`, so that's the order in which the quotes were given.
part of book

pub fn Book.unaccepted_changes(self, broker: Broker) -> Int { @unaccepted_total(broker.id) }

fn Book.unaccepted_total(self, owner: Str) -> Int { @unaccepted_totals.get(owner) else 0 }

fn Book.list(edit self, owner: Str, number: Str, id: Str, changes: Size) {
  @unaccepted.insert((owner, id, number), changes)
  @unaccepted_totals.put(owner, @unaccepted_total(owner) + changes)
}

fn Book.unlist(edit self, owner: Str, number: Str, id: Str) {
  changes = @unaccepted.get((owner, id, number)) else panic("every unaccepted quote is listed")
  @unaccepted.remove((owner, id, number))
  @unaccepted_totals.put(owner, @unaccepted_total(owner) - changes)
}

// Whether that quote, and no other, has come off the list and out of its broker's total.
spec fn Book.has_unlisted(self, was: Book, owner: Text, number: Text, id: Text) -> Bool {
  was.unaccepted.row((owner, id, number)) is some(changes)
    and @unaccepted_totals.row(owner) is some(total)
    and total == (was.unaccepted_totals.row(owner) else 0) - changes
    and @unaccepted.row((owner, id, number)) is none
    and @unaccepted.differs_only_at(was.unaccepted, (owner, id, number))
}

// Returns the id of the broker's oldest unaccepted quote, and its policy's number.
pub fn Book.oldest_unaccepted(self, broker: Broker) -> (Text, Text)? {
  claim if result is some((id, number)) { @is_listed(broker.id, number, id) }
  claim every id: Text, number: Text {
    if @is_listed(broker.id, number, id) { result is some(oldest) and oldest <= (id, number) }
  }

  [(_, id, number)] = @unaccepted.all().under(broker.id).limit(1).keys() else return none
  (copy id, copy number)
}

pub spec fn Book.is_listed(self, owner: Text, number: Text, id: Text) -> Bool {
  @unaccepted.row((owner, id, number)) is not none
}

// Whether the totals have moved by as much as the list has.
pub spec fn Book.has_totals_in_step(self, was: Book) -> Bool {
  @unaccepted.sum_change(was.unaccepted, changes => changes)
    == @unaccepted_totals.sum_change(was.unaccepted_totals, total => total)
}

// Whether the only edits to the quotes and the list have been to take some quotes out of both.
pub spec fn Book.has_only_dropped(self, was: Book) -> Bool {
  every owner: Text, number: Text, id: Text {
    (saved, listed) = (@quotes.row((owner, number, id)), @unaccepted.row((owner, id, number)))
    (saved is none and listed is none)
      or (identical(saved, was.quotes.row((owner, number, id)))
        and listed == was.unaccepted.row((owner, id, number)))
  }
}

// Removes an unaccepted quote for good.
pub fn Book.drop_quote(edit self, broker: Broker, number: Str, id: Str) {
  claim if (old self).is_valid() { @is_valid() }
  claim leaves_others_alone(broker.id, self, old self)

  @unlist(broker.id, number, id)
  @quotes.remove((broker.id, number, id))
}

// Returns what the list should have for this quote, which is none if it's accepted or not there.
fn Book.changes_to_list(self, owner: Str, number: Str, id: Str) -> Size? {
  (nth, changes) = try @quotes.read((owner, number, id), issued => {
    (issued.endorsement, issued.quote.lines.size)
  })

  if @is_endorsement(owner, number, nth, id) { none } else { changes }
}

fn Book.is_endorsement(self, owner: Str, number: Str, nth: Int, id: Str) -> Bool {
  @endorsements.get((owner, number, nth)) is some(endorsement) and endorsement.quote_id == id
}

// Some of the quotes, which are few enough for one change.
pub type Batch = store.Range<(Text, Text, Text)>

// The first release kept no list. If any quote is missing from it, this returns them all in
// batches for `list_saved_quotes`.
pub fn Book.batches_to_list(self) -> List<Batch> {
  if @quotes.size() == @endorsements.size() + @unaccepted.size() { return [] }
  @quotes.split(:all, 1_000)
}

// A start may be cut short, so this skips those that are listed already.
pub fn Book.list_saved_quotes(edit self, batch: Batch) {
  for (owner, number, id) in @quotes.keys_in(batch) {
    if @unaccepted.has((owner, id, number)) { continue }
    if @changes_to_list(owner, number, id) is some(changes) { @list(owner, number, id, changes) }
  }
}
