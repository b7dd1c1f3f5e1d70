// The goods that the depot handles, each with its range and its allowance.
import calls { Edit }
import unicode
import server/backend { Tx, User }
import ../share/product { Product }
import ./access
import ./account
import ./naming
import ./state { SavedProduct, State }

pub data ListedProduct { key id: Text, product: Product, set_by: Text }

export query list(user: User, db: State) -> List<ListedProduct> {
  access.permit(user, :see_everything)
  listed = db.goods.all().map(row => {
    saved = row.value()
    ListedProduct { id: row.key(), product: saved.product, set_by: saved.set_by }
  })

  listed.sorted_by(it => unicode.name_key(it.product.name))
}

export mutation add(user: User, edit db: State, edit tx: Tx, product: Product) -> Text {
  access.permit(user, :set_goods)
  id = tx.new_id()
  check_product(db, id, product)
  db.goods.insert(id, SavedProduct { product, set_by: account.name_of(db, user.id) })
  id
}

// A lot keeps the allowance that it was registered with. If that's now more than its goods allow,
// it gets a warning, and Release again holds it to the lower one.
export mutation update(user: User, edit db: State, id: Text, change: Edit<Product>) -> Product {
  access.permit(user, :set_goods)
  product = change.over(db.goods.get(id)?.product else fail calls.not_found())
  check_product(db, id, product)
  db.goods.put(id, SavedProduct { product, set_by: account.name_of(db, user.id) })
  product
}

fn check_product(db: State, id: Str, product: Product) {
  if product.coldest >= product.warmest {
    fail calls.invalid("The warmest temperature has to be above the coldest.")
  }

  // With two of one name, a lot could be given the wrong allowance. Earlier builds let some such
  // pairs through, so goods may keep the name that they have.
  wanted = naming.key(product.name)
  if db.goods.get(id) is some(own) and naming.key(own.product.name) == wanted { return }
  if db.goods.all().values().any(other => naming.key(other.product.name) == wanted) {
    fail calls.invalid("There are already goods with that name.")
  }
}
