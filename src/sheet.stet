// The answer sheet: all that a respondent has said, whether or not it still applies. Shelving moves
// nothing, since an answer is shelved simply by not being on the route.
import json { Json }

// An item keeps its id when others are deleted, and no id is used twice in an interview.
pub type ItemId = Size

pub data Item { id: ItemId, name: Text }

// One asking of a question. `items` has an id for each repeating section around it, outermost
// first.
pub data Slot { question: Text, items: List<ItemId> = [] }

// `listed` says that a list is complete. Its items are in the Entry.
pub type Value = text(Text) | number(Int) | choice(code: Text) | listed

pub type Reply = answered(Value) | refused | unanswered

// A list's items are kept apart from its reply, so that they're there while it's half done, and
// come back with their answers if a refusal is withdrawn.
pub data Entry { reply: Reply = :unanswered, items: List<Item> = [] }

pub type Sheet { pub readonly entries: Map<Slot, Entry> = Map(), pub readonly next_id: ItemId = 0 }
  claim every slot, _ in @entries {
    every id in slot.items { id < @next_id }
  }
  claim every _, entry in @entries {
    every item in entry.items { item.id < @next_id }
  }

pub Sheet is Json

pub fn Sheet.new() -> Sheet { Sheet {} }

pub fn Sheet.entry(self, slot: Slot) -> Entry { @entries.get(slot) else Entry {} }

// allow(slow-guard): a slot has only as many ids as there are sections around its question.
pub fn Sheet.set_reply(edit self, slot: Slot, reply: Reply) {
  require slot.items.all(id => id < @next_id)

  claim @entry(slot) == Entry { reply, items: (old self).entry(slot).items }
  claim every other: Slot { other == slot or @entry(other) == (old self).entry(other) }

  @entries[slot] = Entry { ..@entry(slot), reply }
}

// allow(slow-guard): a slot has only as many ids as there are sections around its question.
pub fn Sheet.add_item(edit self, list: Slot, name: Str) {
  require list.items.all(id => id < @next_id)

  claim @entry(list).items == (old self).entry(list).items + [Item { id: old @next_id, name }]
  claim every other: Slot { other == list or @entry(other) == (old self).entry(other) }

  // The new item inherits nothing from one that was there before.
  claim every other: Slot {
    if other.items.has(old @next_id) { @entry(other) == Entry {} }
  }

  var entry = @entry(list)
  entry.items.push(Item { id: @next_id, name })
  @next_id += 1
  @entries[list] = entry
}

pub fn Sheet.rename_item(edit self, list: Slot, id: ItemId, name: Str) {
  claim @entry(list).items.map(item => item.id) == (old self).entry(list).items.map(item => item.id)
  claim every other: Slot { other == list or @entry(other) == (old self).entry(other) }

  edit entry = @entries.get(list) else panic("a list that has an item has an entry")
  at = entry.items.find_where(item => item.id == id) else panic("the item is in the list")
  entry.items[at].name = name
}

// Erases the item and all that was said about it.
// allow(slow-guard): this goes through every slot anyway.
pub fn Sheet.delete_item(edit self, list: Slot, id: ItemId) {
  require not list.items.has(id)

  claim @entry(list).items == (old self).entry(list).items.filter(item => item.id != id)
  claim every other: Slot {
    if other.items.has(id) { @entry(other) == Entry {} }
  }

  // Nothing shifts: what isn't about this item stays just where it was.
  claim every other: Slot {
    other == list or other.items.has(id) or @entry(other) == (old self).entry(other)
  }

  edit entry = @entries.get(list) else panic("a list that has an item has an entry")
  entry.items.retain(item => item.id != id)
  @entries.retain((slot, _) => not slot.items.has(id))
}
