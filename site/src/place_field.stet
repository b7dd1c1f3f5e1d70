// The field for a place, which suggests those that are already in use.
import widgets/combobox
import ../../src/places

// The list draws every option, so a long one waits for more to be typed.
const most_shown = 100

pub view PlaceField(edit place: Text) {
  live matching = Server.places.matching(@place)

  <div>
    <label>
      "Vehicle or place"
      <combobox.Combobox
        name="place"
        required
        text={@place}
        options={(@matching else []).first_items(most_shown)}
        no_options=""
        on.input={@place = value}
        on.pick={@place = value}
      >
        view row(option) { {option} }
      </combobox.Combobox>
    </label>
  </div>
}
