// A group's members, and who may write to it.
import text_search
import widgets/combobox { MultiSelect, Option }
import ../mail/company { Group }
import ../mail/message { Address }
import ../settings
import ../words/names { short }

pub view GroupSettings(address: Address, current: Group) {
  var typed = ""
  live candidates = settings.company.entries.keys()
    .filter(other => other != address)
    .map(other => option(other))
    .filter(it => text_search.contains(it.label, @typed))

  <div class="stack">
    <h3>"Members"</h3>
    <MultiSelect
      aria-label="Members"
      chosen={current.members.map(member => option(member))}
      options={@candidates}
      on.search={@typed = value}
      on.change={settings.change(
        it => it.known_group(address).members = value.map(member => member.value)
      )}
    />
    <label>
      <input
        type="checkbox"
        role="switch"
        checked={current.accepts_outsiders}
        on.change={settings.change(it => it.known_group(address).accepts_outsiders = checked)}
      />
      "Accept mail from outside the company"
    </label>
  </div>
}

fn option(address: Address) -> Option {
  Option { value: address, label: short(settings.company, address) }
}
