// The notes that haven't gone with an answer yet. They're saved apart from the review, which may
// take megabytes, since they change with every key.
import json { Json }
import storage
import ./rules/directory { AccountId, PersonId }

data Notes { texts: Map<Text, Text> = Map() }
Notes is Json

live store = storage.slot("notes", Notes {})

fn key_for(author: PersonId, id: AccountId) -> Text { "{author} on {id}" }

pub fn get(author: PersonId, id: AccountId) -> Text {
  @store.value.texts.get(key_for(author, id)) else ""
}

// An empty text removes a note.
pub fn set(author: PersonId, texts: Map<AccountId, Text>) {
  @store.change(saved => {
    for id, text in texts { saved.texts[key_for(author, id)] = text }
    saved.texts.retain((_, text) => text != "")
  })
}

pub fn clear() { @store.set(Notes {}) }
