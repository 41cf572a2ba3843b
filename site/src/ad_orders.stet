// The orders for one ad. A marketer can add, change and cancel their own.
import avatar { Avatar }
import calls
import editing { Draft }
import widgets/dialog
import widgets/relative_time { RelativeTime }
import ../../src/ads { ListedOrder, Sheet }
import ../../src/orders { OwnOrder, Terms }
import ./due_date { DueDate }
import ./layout { Field }

pub view AdOrders(sheet: Sheet, may_order: Bool) {
  <section>
    <header>
      <h2>"Orders"</h2>
      if may_order and sheet.ad.own_order is none {
        <button on.click={_ = await Server.orders.place(sheet.choice, Terms {})}>
          "Order this ad"
        </button>
      }
    </header>
    if sheet.orders.is_empty() { <p class="empty">"Nobody has an order for this ad now."</p> }
    <ul class="list">
      for order in sheet.orders {
        <OrderRow order={order} is_met={sheet.assembled is not none}>
          if order.is_mine and sheet.ad.own_order is some(own) {
            <OwnButtons own={own} is_shared={sheet.orders.size > 1}/>
          }
        </OrderRow>
      }
    </ul>
  </section>
}

view OrderRow(order: ListedOrder, is_met: Bool, children: view()) {
  <li>
    <Avatar name={order.marketer}/>
    <div>
      <strong>{order.marketer}</strong>
      if not order.terms.campaign.is_blank() { ", for {order.terms.campaign}" }
      <small>
        "Ordered " <RelativeTime at={order.at} is_past={true}/>
        if order.terms.due is not none {
          " · Due " <DueDate due={order.terms.due} is_met={is_met}/>
        }
      </small>
    </div>
    children()
  </li>
}

view OwnButtons(own: OwnOrder, is_shared: Bool) {
  live listed: List<OwnOrder> = [own]
  live decision = calls.deciding_on(@listed)
  var is_editing = false

  <button class="ghost" on.click={@is_editing = true}>"Change"</button>
  <button
    on.click={
      detail = if is_shared {
        "Someone else has ordered it too, and their order stays."
      } else {
        "Nobody else has ordered it."
      }
      if await confirm_canceling("Cancel your order?", detail) {
        await Server.orders.cancel(@decision.seen)
      }
    }
  >
    "Cancel my order"
  </button>
  if @is_editing { <TermsDialog own={own} on.close={@is_editing = false}/> }
}

pub fn confirm_canceling(question: Str, detail: Str) -> Bool {
  await dialog.confirm(
    question,
    detail,
    accept: "Yes, cancel",
    decline: "No, keep",
    is_destructive: true,
  )
}

view TermsDialog(own: OwnOrder, on.close) {
  var draft = Draft.of(own.terms)

  <dialog.Dialog aria-label="Your order" on.close={on.close()}>
    <form
      edits={edit @draft}
      key={own.number}
      on.submit={
        await Server.orders.change(own.number, form)
        on.close()
      }
    >
      <h2>"Your order"</h2>
      <Field label="Campaign" value={edit @draft.campaign} autocomplete="off" autofocus/>
      <Field label="Due" type="date" value={edit @draft.due}/>
      <footer>
        <button type="button" on.click={on.close()}>"Close"</button>
        <button class="primary">"Save"</button>
      </footer>
    </form>
  </dialog.Dialog>
}
