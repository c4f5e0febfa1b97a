// The answer sheet: all that a respondent has said, whether or not it still applies. Shelving moves
// nothing, since an answer is shelved simply by not being on the route.
import json { Json }

// An item keeps its id when others are deleted, and no id is used twice in an interview.
pub type ItemId = Size

pub data Item { id: ItemId, name: Text }

// A section's subject is a list's item or a multi's choice. Its id is saved as a number or a text.
pub type SubjectId = item(ItemId) | choice(code: Text)
pub SubjectId is Json { tag = :untagged }

// One asking of a question. `about` has an id for each repeating section around it, outermost
// first.
pub data Slot { question: Text, about: List<SubjectId> = [] }

pub Slot is Json {
  version = 2

  fn upgrade(take old: SlotV1) -> Slot {
    Slot { question: old.question, about: old.items.map(id => SubjectId.item(id)) }
  }
}

// A slot as it was saved when sections only repeated for lists.
data SlotV1 { question: Text, items: List<ItemId> = [] }
pub SlotV1 is Json

// `listed` says that a list is complete. Its items are in the Entry.
pub type Value = text(Text) | number(Int) | choice(code: Text) | listed | ticked(codes: List<Text>)

pub type Reply = answered(Value) | refused | unanswered

// A list's items are kept apart from its reply, so that they're there while it's half done, and
// come back with their answers if a refusal is withdrawn.
pub data Entry { reply: Reply = :unanswered, items: List<Item> = [] }

pub type Sheet { pub readonly entries: Map<Slot, Entry> = Map(), pub readonly next_id: ItemId = 0 }
  claim every slot, _ in @entries {
    every subject in slot.about {
      if subject is :item(id) { id < @next_id }
    }
  }
  claim every _, entry in @entries {
    every item in entry.items { item.id < @next_id }
  }

pub Sheet is Json

pub fn Sheet.new() -> Sheet { Sheet {} }

pub fn Sheet.entry(self, slot: Slot) -> Entry { @entries.get(slot) else Entry {} }

fn Sheet.has_issued_ids_of(self, slot: Slot) -> Bool {
  not slot.about.any(subject => subject is :item(id) and id >= @next_id)
}

// No two items have the same id, even in different lists, so none can share another's answers.
pub spec fn Sheet.ids_are_distinct(self) -> Bool {
  every list, entry in @entries {
    every at, item in entry.items {
      every other_list, other_entry in @entries {
        every other_at, other in other_entry.items {
          if other.id == item.id { other_list == list and other_at == at }
        }
      }
    }
  }
}

// This is for a sheet that was read from a file. As a claim on Sheet, the rule would be tested by
// comparing every pair of items.
pub fn Sheet.repeats_an_id(self) -> Bool {
  claim result == not @ids_are_distinct()

  var owners = Map<ItemId, (Slot, Size)>()
  for list, entry in @entries {
    invariant every done, its_entry in @entries {
      _rest.has(done) or every at, item in its_entry.items { owners.get(item.id) == (done, at) }
    }

    invariant every id, owner in owners {
      not _rest.has(owner.0) and @entry(owner.0).items.get(owner.1)?.id == id
    }

    spec before = owners
    for at, item in entry.items {
      invariant every id, owner in before { owners.get(id) == owner }
      invariant every place in 0..at { owners.get(entry.items[place].id) == (list, place) }
      invariant every id, owner in owners {
        before.get(id) == owner
          or (owner.0 == list and owner.1 < at and entry.items[owner.1].id == id)
      }

      if owners.put(item.id, (list, at)) is not none { return true }
    }
  }

  false
}

// allow(slow-guard): a slot has only as many ids as there are sections around its question.
pub fn Sheet.set_reply(edit self, slot: Slot, reply: Reply) {
  require @has_issued_ids_of(slot)

  claim @entry(slot) == Entry { reply, items: (old self).entry(slot).items }
  claim every other: Slot { other == slot or @entry(other) == (old self).entry(other) }
  claim if (old self).ids_are_distinct() { @ids_are_distinct() }

  // Even an empty entry would count as a change, and reopen a finished interview.
  if reply != @entry(slot).reply { @entries[slot] = Entry { ..@entry(slot), reply } }
}

// allow(slow-guard): a slot has only as many ids as there are sections around its question.
pub fn Sheet.add_item(edit self, list: Slot, name: Str) {
  require @has_issued_ids_of(list)

  claim @entry(list).items == (old self).entry(list).items + [Item { id: old @next_id, name }]
  claim @entry(list).reply == (old self).entry(list).reply
  claim every other: Slot { other == list or @entry(other) == (old self).entry(other) }
  claim if (old self).ids_are_distinct() { @ids_are_distinct() }

  // The new item inherits nothing from one that was there before.
  claim every other: Slot {
    if other.about.has(:item(old @next_id)) { @entry(other) == Entry {} }
  }

  var entry = @entry(list)
  entry.items.push(Item { id: @next_id, name })
  @next_id += 1
  @entries[list] = entry
}

pub fn Sheet.rename_item(edit self, list: Slot, id: ItemId, name: Str) {
  proved require @ids_are_distinct()

  claim is_renamed((old self).entry(list).items, @entry(list).items, id, name)
  claim @entry(list).reply == (old self).entry(list).reply
  claim every other: Slot { other == list or @entry(other) == (old self).entry(other) }
  claim @ids_are_distinct()

  edit entry = @entries.get(list) else panic("a list that has an item has an entry")
  at = entry.items.find_where(item => item.id == id) else panic("the item is in the list")
  entry.items[at].name = name
}

// Each item keeps its id and its place, and the new name goes to this one and no other.
pub spec fn is_renamed(before: [Item], after: [Item], id: ItemId, name: Str) -> Bool {
  after.size == before.size and every at, item in before {
    after[at].id == item.id and after[at].name == if item.id == id { name } else { item.name }
  }
}

// Erases the item and all that was said about it.
// allow(slow-guard): this goes through every slot anyway.
pub fn Sheet.delete_item(edit self, list: Slot, id: ItemId) {
  require not list.about.has(:item(id)) and @entry(list).items.any(item => item.id == id)

  claim @entry(list).items == (old self).entry(list).items.filter(item => item.id != id)
  claim @entry(list).reply == (old self).entry(list).reply
  claim if (old self).ids_are_distinct() { @ids_are_distinct() }
  claim every other: Slot {
    if other.about.has(:item(id)) { @entry(other) == Entry {} }
  }

  // Nothing shifts: what isn't about this item stays just where it was.
  claim every other: Slot {
    other == list or other.about.has(:item(id)) or @entry(other) == (old self).entry(other)
  }

  edit entry = @entries.get(list) else panic("a list that has an item has an entry")
  entry.items.retain(item => item.id != id)
  @entries.retain((slot, _) => not slot.about.has(:item(id)))
}
