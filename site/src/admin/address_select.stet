// A field for the address that mail is sent on to.
import ../demo/harbor_finch { elsewhere }
import ../mail/message { Address }
import ../settings
import ../words/names { short }

// With `blank`, there's also a choice of no address, which is sent as empty text.
pub view AddressSelect(
  label: Str,
  owner: Address,
  chosen: Address,
  blank: Str? = none,
  on.choose: Address,
) {
  live inside = settings.company.entries.keys().filter(address => address != owner)
  live outside = settings.company.contacts.map(contact => contact.address) + [elsewhere]

  <select aria-label={label} value={chosen} on.change={on.choose(value)}>
    if blank is some(words) { <option value="">{words}</option> }
    if not (chosen.is_empty() or @inside.has(chosen) or @outside.has(chosen)) {
      <option value={chosen}>{chosen}</option>
    }
    <optgroup label="Inside the company">
      for address in @inside {
        <option value={address}>{short(settings.company, address)}</option>
      }
    </optgroup>
    <optgroup label="Outside">
      for address in @outside { <option value={address}>{address}</option> }
    </optgroup>
  </select>
}
