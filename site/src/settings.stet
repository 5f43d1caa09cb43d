// The company's settings, which are kept in the browser.
import json { Json }
import storage
import ./demo/harbor_finch { original }
import ./mail/company { Company, Entry }
import ./mail/message { Address }

// Only the entries that differ from the original company's are saved.
data Changes { entries: Map<Address, Entry> = Map() }
Changes is Json

live saved = storage.slot("settings", Changes {})

pub live company = with_changes(@saved.value)

pub fn replace(next: Company) {
  var changes = Changes { entries: next.entries }
  changes.entries.retain((address, entry) => original.entries.get(address) != entry)
  @saved.set(changes)
}

pub fn change(make_change: fn(edit Company)) {
  var next = copy @company
  make_change(edit next)
  replace(next)
}

// What's saved may have been edited by hand. It can't add an address, or turn a person into a
// group.
fn with_changes(changes: Changes) -> Company {
  var changed = original
  for address, entry in changes.entries {
    if original.entries.get(address) is some(was) and (was is :group(_)) == (entry is :group(_)) {
      changed.entries[address] = entry
    }
  }

  changed
}
