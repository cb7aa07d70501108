// The routes that the developer's build system and shop call.
import codec
import error
import json { Json }
import server/auth
import server/http { Accepted, Created, Reply, Request, Response, Staff }
import server/verbs { Verbs }
import ./access
import ./answers
import ./license_changes
import ./licenses { License }
import ./purchases { Ledger, Order, Seats }
import ./refusals { Refusal }
import ./releases { Version }
import ./state { database, EarlyRefund, State }
import ./storage

pub fn add_routes(edit router: http.Router<Text>) {
  claim before http.Router.adds(_, route, _) { route.entry is :staff }

  router.write("POST /releases", publish)
  router.write("POST /licenses", sell)
  router.read("GET /licenses/:id", show)
  router.write("POST /licenses/:id/key", replace_key)
  router.write("DELETE /licenses/:id/holds/:machine", end_hold)
  router.write("POST /licenses/:id/renewals", renew)
  router.write("POST /licenses/:id/upgrades", upgrade)
  router.write("POST /orders/:order/refund", refund)
}

data NewRelease is Json { version: Version, jump: Bool = false }
data ReleaseAnswer is Json { version: Version, published_at: Moment }

fn publish(caller: Staff<Text>, request: Request, new: NewRelease) -> Response {
  storage.write(request, caller, (state, tx) => {
    access.require_developer(tx.user_id)
    releases.publish(edit state.releases, new.version, may_jump: new.jump, tx.now)
    Created(ReleaseAnswer { version: new.version, published_at: tx.now }).respond()
  })
}

// Returns why this order can't buy anything, if it has been heard of before.
fn order_refusal(state: State, order: Str) -> Refusal? {
  if state.license_for_order(order) is not none { return :order_recorded }
  if state.early_refunds.has(order) { :order_refunded } else { none }
}

data Sale is Json { order: Order, seats: Seats }

fn sell(caller: Staff<Text>, request: Request, sale: Sale) -> Response {
  key = auth.new_prefixed_token("lic_")
  storage.write(request, caller, (state, tx) => {
    access.require_developer(tx.user_id)
    if order_refusal(state, sale.order) is some(refusal) { fail refusal.as_error() }

    license = License(codec.hex(key.hash), Ledger(sale.order, sale.seats, tx.now))
    state.licenses.insert(sale.order, license)
    Created(answers.describe(sale.order, license, state, tx.now)).respond().with_token("key", key)
  })
}

fn show(_: Staff<Text>, request: Request, id: Str) -> answers.LicenseAnswer {
  now = Clock.now()
  database.read(request, state => {
    answers.describe(id, error.found(state.licenses.get(id)), state, now)
  })
}

// This is for a key that was lost or has leaked. The old one stops working.
fn replace_key(caller: Staff<Text>, request: Request, id: Str) -> Response {
  key = auth.new_prefixed_token("lic_")
  storage.write(request, caller, (state, tx) => {
    access.require_developer(tx.user_id)
    key_hash = codec.hex(key.hash)
    license_changes
      .change(edit state, id, tx.now, (license, _) => license.replace_key(key_hash))
      .with_token("key", key)
  })
}

// This is for a computer that died or was stolen. Its pass still works, if it's ever used again.
fn end_hold(caller: Staff<Text>, request: Request, id: Str, machine: Int) -> Response {
  storage.write(request, caller, (state, tx) => {
    access.require_developer(tx.user_id)
    license_changes.change(
      edit state,
      id,
      tx.now,
      (license, _) => license.holds.end(machine, tx.now),
    )
  })
}

data Renewal is Json { order: Order }

fn renew(caller: Staff<Text>, request: Request, id: Str, renewal: Renewal) -> Response {
  storage.write(request, caller, (state, tx) => {
    access.require_developer(tx.user_id)
    add_purchase(
      edit state,
      id,
      renewal.order,
      tx.now,
      ledger => ledger.renew(renewal.order, tx.now),
    )
  })
}

data Upgrade is Json { order: Order, extra_seats: Seats }

fn upgrade(caller: Staff<Text>, request: Request, id: Str, new: Upgrade) -> Response {
  storage.write(request, caller, (state, tx) => {
    access.require_developer(tx.user_id)
    add_purchase(
      edit state,
      id,
      new.order,
      tx.now,
      ledger => ledger.upgrade(new.order, new.extra_seats, tx.now),
    )
  })
}

fn add_purchase(
  edit state: State,
  id: Str,
  order: Str,
  now: Moment,
  add: fn(edit Ledger) fails Refusal,
) -> Response {
  refusal = order_refusal(state, order)
  license_changes.change(edit state, id, now, status: 201, (license, _) => {
    if refusal is some(why) { fail why }
    add(edit license.ledger)
  })
}

// A second refund of the same order changes nothing.
fn refund(caller: Staff<Text>, request: Request, order: Str) -> Response {
  storage.write(request, caller, (state, tx) => {
    access.require_developer(tx.user_id)
    tx.allow_when_full()
    id = state.license_for_order(order)
      else return refund_early(edit state, error.found(Order.of(order)), tx.now)
    license_changes.change(edit state, id, tx.now, (license, catalog) => {
      license.ledger.refund(order, catalog, tx.now)
    })
  })
}

data EarlyRefundAnswer is Json { order: Text, refunded_at: Moment }

// A shop's notices can come out of order, so this keeps the order from being recorded later.
fn refund_early(edit state: State, order: Order, now: Moment) -> Response {
  early = state.early_refunds.get(order) else EarlyRefund { refunded_at: now }
  state.early_refunds.put(order, early)
  Accepted(EarlyRefundAnswer { order, refunded_at: early.refunded_at }).respond()
}
