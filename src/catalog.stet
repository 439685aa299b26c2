// Pickup areas, products and their offers, which coordinators add to and everyone reads.
import error
import json { Json }
import sql { Row }
import server/db { Page, Tx }
import server/http { Created, SignedIn, Staff }
import server/row
import server/verbs { Verbs }
import ./api { Added, Name, Paging }
import ./pricing { Discounts, Offer, Rupiah, Units }

pub fn add_routes(edit router: http.Router<Text>) {
  router.change("POST /areas", add_area)
  router.read("GET /areas", list_areas)
  router.change("POST /products", add_product)
  router.read("GET /products", list_products)
  router.change("POST /products/:id/offers", add_offer)
  router.query("GET /products/:id/offers", list_offers)
}

data NewEntry is Json { name: Name }
data Entry is Json, Row { id: Int, name: Text }

fn add_area(_: Staff<Text>, edit tx: Tx, new: NewEntry) -> Created<Added> {
  added = tx.execute_one<Added>(
    "insert into area (name) values ({new.name}) on conflict (name) do nothing returning id"
  )
  Created(added else fail error.conflict("An area has that name.", code: "name_taken"))
}

fn list_areas(_: SignedIn<Text>, paging: Paging) -> Page<Entry> {
  rows: sql.Rows<Entry> = "select id, name from area"
  db.page<Entry>(rows, "id", paging.page())
}

// Fails with 400 if any of these isn't an area.
pub fn check_areas(edit tx: Tx, ids: [Int]) {
  known = tx.all<Int>("select id from area where id = any({ids})")
  if not ids.all(id => known.has(id)) { fail error.bad_request("There's no such area.") }
}

fn add_product(_: Staff<Text>, edit tx: Tx, new: NewEntry) -> Created<Added> {
  added = tx.execute_one<Added>(
    "insert into product (name) values ({new.name}) on conflict (name) do nothing returning id"
  )
  Created(added else fail error.conflict("A product has that name.", code: "name_taken"))
}

fn list_products(_: SignedIn<Text>, paging: Paging) -> Page<Entry> {
  rows: sql.Rows<Entry> = "select id, name from product"
  db.page<Entry>(rows, "id", paging.page())
}

// Fails with 404 if there's no such product.
pub fn check_product(edit tx: Tx, id: Int) {
  _ = error.found(tx.one<Int>("select id from product where id = {id}"))
}

data NewOffer is Json { minimum: Units, base_price: Rupiah, discounts: Discounts = [] }

fn add_offer(_: Staff<Text>, edit tx: Tx, id: Int, new: NewOffer) -> Created<Added> {
  check_product(edit tx, id)
  if not pricing.are_in_steps(new.minimum, new.base_price, new.discounts) {
    fail error.bad_request("Each discount has to need more units, and cost less, than the last.")
  }

  Created(row.required(tx.execute_one<Added>("""
    insert into offer (product_id, minimum, base_price, discounts)
    values ({id}, {new.minimum}, {new.base_price}, {json.AsText(new.discounts)}) returning id
    """)))
}

data OfferRow is Row {
  id: Int,
  minimum: Units,
  base_price: Rupiah,
  discounts: json.AsText<Discounts>,
}

fn OfferRow.offer(self) -> Offer {
  Offer { id: @id, minimum: @minimum, base_price: @base_price, discounts: @discounts.value }
}

pub fn offers_by_id(edit tx: Tx, ids: [Int]) -> Map<Int, Offer> {
  rows = tx.all<OfferRow>("select * from offer where id = any({ids})")
  Map.of(rows, found => (found.id, found.offer()))
}

fn list_offers(_: SignedIn<Text>, edit tx: Tx, id: Int, paging: Paging) -> Page<Offer> {
  check_product(edit tx, id)
  rows: sql.Rows<OfferRow> = "select * from offer where product_id = {id}"
  page = tx.page<OfferRow>(rows, "id", paging.page())
  Page { items: page.items.map(found => found.offer()), next: page.next }
}
