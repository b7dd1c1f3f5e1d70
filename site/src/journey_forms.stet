// The buttons and dialogs for registering a lot and keeping its journey.
import icons { Icon }
import router
import widgets/dialog
import ../../share/allowance { minutes_text }
import ../../src/goods
import ../../src/journeys
import ../../src/summary { ShownLeg }
import ./clock
import ./layout { Field, FormButtons, ReasonField }
import ./place_field { PlaceField }

pub view RegisterButton() {
  var is_open = false

  <button class="primary" on.click={@is_open = true}>
    <Icon name={icons.plus}/>"Register a lot"
  </button>
  if @is_open { <RegisterDialog on.close={@is_open = false}/> }
}

view RegisterDialog(on.close) {
  live catalog = Server.goods.list()

  <dialog.AlertDialog aria-label="A new lot" on.close={on.close()}>
    <form
      on.submit={
        code = await Server.journeys.register(form)
        router.push("/lots/{code}")
      }
    >
      <h2>"A new lot"</h2>
      <p class="muted">"Its code, its goods and its quantity can't be changed later."</p>
      if @catalog is some([]) {
        <p class="alert warning">
          "There are no goods to choose from yet. A quality lead adds them under Goods."
        </p>
      }
      <Field label="Lot code" name="code" required autocomplete="off" autocapitalize="characters"/>
      <div>
        <label>
          "Kind of goods"
          <select name="product_id" required>
            <option value="">"Choose…"</option>
            for listed in @catalog else [] {
              <option value={listed.id}>
                "{listed.product.name} ({minutes_text(listed.product.allowance)})"
              </option>
            }
          </select>
        </label>
      </div>
      <Field label="Quantity and customer, if known" name="load"/>
      <LegFields/>
      <FormButtons label="Register it" on.cancel={on.close()}/>
    </form>
  </dialog.AlertDialog>
}

pub view AddLegButton(code: Str, on.save) {
  var is_open = false

  <div><button on.click={@is_open = true}><Icon name={icons.truck}/>"Add a leg"</button></div>
  if @is_open {
    <dialog.AlertDialog aria-label="A new leg" on.close={@is_open = false}>
      <form
        on.submit={
          await Server.journeys.add_leg(code, form)
          await on.save()
          @is_open = false
        }
      >
        <h2>"{code} has moved"</h2>
        <LegFields/>
        <FormButtons label="Add it" on.cancel={@is_open = false}/>
      </form>
    </dialog.AlertDialog>
  }
}

pub view WithdrawLegButton(code: Str, leg: ShownLeg, on.save) {
  var is_open = false

  <button class="ghost small" aria-label="Withdraw {leg.place}" on.click={@is_open = true}>
    "Withdraw"
  </button>
  if @is_open {
    <dialog.AlertDialog aria-label="Withdraw a leg" on.close={@is_open = false}>
      <form
        on.submit={
          await Server.journeys.withdraw_leg(code, leg.number, form)
          await on.save()
          @is_open = false
        }
      >
        <h2>"Withdraw {leg.place}?"</h2>
        <p class="muted">
          "This is for a leg that was entered by mistake. A driver who is named on no other leg will stop seeing this lot."
        </p>
        <ReasonField/>
        <FormButtons label="Withdraw it" is_destructive={true} on.cancel={@is_open = false}/>
      </form>
    </dialog.AlertDialog>
  }
}

view LegFields() {
  live drivers = Server.journeys.drivers()
  var place = ""

  // This doesn't follow the clock, or the field would change while the form was being filled in.
  var opened_at: Moment? = none

  task suggest_time { @opened_at = clock.confirmed_now() }

  <PlaceField place={edit @place}/>
  <div class="pair">
    <Field label="There since" name="since" type="datetime-local" value={@opened_at} required/>
    <div>
      <label>
        "Carried by"
        <select name="driver_id">
          <option value="">"No driver"</option>
          for driver in @drivers else [] { <option value={driver.id}>{driver.name}</option> }
        </select>
      </label>
    </div>
  </div>
}
