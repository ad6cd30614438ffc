// The fields for a match's terms, in the form that invites and the one that edits.
import editing { Draft }
import text_search
import widgets/combobox
import ../../share/terms { Currency, Terms }
import ../../src/couples

pub view TermsFields(edit draft: Draft<Terms>) {
  live zones = Server.couples.zones()

  <div>
    <label>
      "Stake"
      <input aria-label="Stake" value={edit @draft.stake} placeholder="Breakfast in bed"/>
      <small>"What each month's winner gets. Leave it empty to play for pride."</small>
    </label>
  </div>
  <div>
    <label>
      "Currency"
      <select value={edit @draft.currency}>
        for currency in Currency.all {
          <option value={currency.name}>{currency.label}</option>
        }
      </select>
    </label>
  </div>
  <div>
    <label>
      "Time zone"
      <ZonePicker zone={edit @draft.zone} zones={@zones else []}/>
      <small>"Your days end at midnight there."</small>
    </label>
  </div>
}

view ZonePicker(edit zone: Draft<Text>, zones: List<Text>) {
  live typed = @zone.text()
  live matches =
    zones.filter(name => text_search.contains(name.replace("_", " "), @typed.replace("_", " ")))

  <combobox.Combobox
    aria-label="Time zone"
    form-part={edit @zone}
    text={@typed}
    options={@matches[..min(@matches.size, 30)]}
    mode={:auto_highlight}
    no_options="Try a large city near you."
    on.input={@zone.set(value)}
    on.pick={@zone.set(value)}
  >
    view row(name) { {name} }
  </combobox.Combobox>
}
