// The company's settings, which are kept in the browser.
import json { Json }
import storage
import widgets/toasts
import ./demo/harbor_finch { original }
import ./mail/company { Company, Entry }
import ./mail/filter { FilterRule }
import ./mail/message { Address }

// Only the entries that differ from the original company's are saved, and the filter if it does.
pub data Changes {
  entries: Map<Address, Entry> = Map(),
  filter: List<FilterRule>? = none,
  // This is false in what was saved before mailboxes had lists. Those weren't emptied on purpose.
  has_lists: Bool = false,
}

pub Changes is Json

live saved = storage.slot("settings", Changes {})

pub live company = with_changes(@saved.value)

// A change is made to the settings that were on the screen. So it's refused if another tab has
// saved others, which it would erase, and then this tab shows those and gives false.
pub fn try_change(make_change: fn(edit Company)) -> Bool {
  var next = copy @company
  @saved.read_again()
  if @company != next {
    toasts.show(
      "That wasn’t saved, as the settings had just changed in another tab.",
      kind: :warning,
    )
    return false
  }

  make_change(edit next)
  @saved.set(changes_in(next))
  true
}

pub fn change(make_change: fn(edit Company)) { _ = try_change(make_change) }

pub fn replace(next: Company) -> Bool { try_change(it => it = next) }

pub fn changes_in(next: Company) -> Changes {
  var changes = Changes { entries: next.entries, has_lists: true }
  if next.filter != original.filter { changes.filter = next.filter }
  changes.entries.retain((address, entry) => original.entries.get(address) != entry)
  changes
}

// What's saved may have been edited by hand. It can't add an address, or turn a person into a
// group.
pub fn with_changes(changes: Changes) -> Company {
  var changed = original
  if changes.filter is some(filter) { changed.filter = filter }
  for address, entry in changes.entries {
    if original.entries.get(address) is some(was) and (was is :group(_)) == (entry is :group(_)) {
      changed.entries[address] = entry
      if not changes.has_lists and was is :mailbox(mailbox) {
        changed.known_mailbox(address).lists = mailbox.lists
      }
    }
  }

  changed
}
