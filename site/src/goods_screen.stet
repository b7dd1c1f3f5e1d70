// The goods that the depot handles. A quality lead adds and changes them here.
import editing { Draft }
import fields
import icons { Icon }
import extra/data_table { DataTable }
import widgets/dialog
import ../../share/allowance { minutes_text }
import ../../share/product { Product }
import ../../src/account
import ../../src/goods { ListedProduct }
import ./layout { Field, FormButtons, Shell }

data Row { id: Text, name: Text, range: Text, allowance: Int, set_by: Text }

Row is fields.Fields

view GoodsScreen() at "/goods" in Shell {
  live me = await Server.account.me()
  live catalog = await Server.goods.list()
  live may_set = @me.duties.has(:set_goods)
  live rows = @catalog.map(it => Row {
    id: it.id,
    name: it.product.name,
    range: it.product.range_text(),
    allowance: it.product.allowance,
    set_by: it.set_by,
  })

  live columns = [
    data_table.column("name", "Goods"),
    data_table.column("range", "Kept at", sortable: false),
    data_table.column("allowance", "Allowance"),
    data_table.column("set_by", "Set by"),
    data_table.actions_column("Change", width: 110),
  ]
  live table = data_table.table(@rows, row => row.id, @columns)
  var is_adding = false
  var changing_id: Text? = none

  <title>"Goods · Time Out of Cold"</title>
  <header>
    <hgroup>
      <h1>"Goods"</h1>
      <p>
        "How long each may be out of range. A lot keeps the allowance that it was registered with."
      </p>
    </hgroup>
    if @may_set {
      <button class="primary" on.click={@is_adding = true}>
        <Icon name={icons.plus}/>"Add goods"
      </button>
    }
  </header>
  <DataTable table={@table} label="Goods" empty="There are no goods yet. A quality lead adds them.">
    view cell(row, field) {
      match field {
        "allowance" => "{minutes_text(row.allowance)}"
        "actions" => if @may_set {
          <button
            class="ghost small"
            aria-label="Change {row.name}"
            on.click={@changing_id = row.id}
          >
            "Change"
          </button>
        }
        else => "{@table.cell_text(row, field)}"
      }
    }
  </DataTable>
  if @is_adding { <AddProduct on.close={@is_adding = false}/> }
  if @catalog.first_where(it => it.id == @changing_id) is some(listed) {
    <ChangeProduct listed={listed} on.close={@changing_id = none}/>
  }
}

view AddProduct(on.close) {
  var draft = Draft<Product>.blank()

  <dialog.AlertDialog aria-label="New goods" on.close={on.close()}>
    <form
      edits={edit @draft}
      key={0}
      on.submit={
        _ = await Server.goods.add(form)
        on.close()
      }
    >
      <h2>"New goods"</h2>
      <ProductFields draft={edit @draft}/>
      <FormButtons label="Save" on.cancel={on.close()}/>
    </form>
  </dialog.AlertDialog>
}

view ChangeProduct(listed: ListedProduct, on.close) {
  var draft = Draft.of(listed.product)

  <dialog.AlertDialog aria-label="Change goods" on.close={on.close()}>
    <form
      edits={edit @draft}
      key={listed.id}
      on.submit={
        await Server.goods.update(listed.id, form)
        on.close()
      }
    >
      <h2>"Change goods"</h2>
      <p class="muted">
        "This applies only to lots that are registered from now on. Any other lot of these goods gets a warning if it's allowed more."
      </p>
      <ProductFields draft={edit @draft}/>
      <FormButtons label="Save" on.cancel={on.close()}/>
    </form>
  </dialog.AlertDialog>
}

view ProductFields(edit draft: Draft<Product>) {
  <Field label="Name" value={edit @draft.name} required/>
  <div class="pair">
    <Field label="Coldest (°C)" type="number" value={edit @draft.coldest} required/>
    <Field label="Warmest (°C)" type="number" value={edit @draft.warmest} required/>
  </div>
  <Field label="Allowance (minutes)" type="number" value={edit @draft.allowance} required/>
}
